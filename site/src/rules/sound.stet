// The speech sounds of General American English, without stress. Each name is the respelling that
// the player sees, and each example has the letters that make the sound between underscores.
pub table Sound | example: Str | is_vowel: Bool {
  a             | "c_a_t"      | true
  ah            | "h_o_t"      | true
  aw            | "s_aw_"      | true
  ay            | "d_ay_"      | true
  e             | "b_e_d"      | true
  ee            | "s_ee_"      | true
  er            | "b_ir_d"     | true
  eye           | "m_y_"       | true
  i             | "s_i_t"      | true
  oh            | "g_o_"       | true
  oo            | "m_oo_n"     | true
  ow            | "c_ow_"      | true
  oy            | "b_oy_"      | true
  uh            | "c_u_p"      | true
  uu            | "b_oo_k"     | true
  b             | "_b_at"      | false
  ch            | "_ch_in"     | false
  d             | "_d_og"      | false
  dh            | "_th_is"     | false
  f             | "_f_an"      | false
  g             | "_g_o"       | false
  h             | "_h_at"      | false
  j             | "_j_am"      | false
  k             | "_k_it"      | false
  l             | "_l_eg"      | false
  m             | "_m_ap"      | false
  n             | "_n_et"      | false
  ng            | "si_ng_"     | false
  p             | "_p_en"      | false
  r             | "_r_ed"      | false
  s             | "_s_un"      | false
  sh            | "_sh_ip"     | false
  t             | "_t_op"      | false
  th            | "_th_in"     | false
  v             | "_v_an"      | false
  w             | "_w_et"      | false
  y             | "_y_es"      | false
  z             | "_z_oo"      | false
  zh            | "vi_s_ion"   | false
}

// Writes sounds out for a person, as in "t-aw-k".
pub fn respell(sounds: [Sound]) -> Text { sounds.map(sound => sound.name).join("-") }
