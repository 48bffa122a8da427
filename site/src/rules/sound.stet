// The speech sounds of General American English, without stress. Each name is the respelling that
// the player sees, and each example has the letters that make the sound in capitals.
pub table Sound | example: Str | is_vowel: Bool {
  a             | "cAt"        | true
  ah            | "hOt"        | true
  aw            | "sAW"        | true
  ay            | "dAY"        | true
  e             | "bEd"        | true
  ee            | "sEE"        | true
  er            | "bIRd"       | true
  eye           | "mY"         | true
  i             | "sIt"        | true
  oh            | "gO"         | true
  oo            | "mOOn"       | true
  ow            | "cOW"        | true
  oy            | "bOY"        | true
  uh            | "cUp"        | true
  uu            | "bOOk"       | true
  b             | "Bat"        | false
  ch            | "CHin"       | false
  d             | "Dog"        | false
  dh            | "THis"       | false
  f             | "Fan"        | false
  g             | "Go"         | false
  h             | "Hat"        | false
  j             | "Jam"        | false
  k             | "Kit"        | false
  l             | "Leg"        | false
  m             | "Map"        | false
  n             | "Net"        | false
  ng            | "siNG"       | false
  p             | "Pen"        | false
  r             | "Red"        | false
  s             | "Sun"        | false
  sh            | "SHip"       | false
  t             | "Top"        | false
  th            | "THin"       | false
  v             | "Van"        | false
  w             | "Wet"        | false
  y             | "Yes"        | false
  z             | "Zoo"        | false
  zh            | "viSion"     | false
}

// Writes sounds out for a person, as in "t-aw-k".
pub fn respell(sounds: [Sound]) -> Text { sounds.map(sound => sound.name).join("-") }
