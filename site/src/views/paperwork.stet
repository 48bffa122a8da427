// What the confession's sheet and the transcript's have in common.

pub view Heading(text: Str) { <h2>{text}</h2> }

pub view Score(has_star: Bool, extra: Int) {
  <sup class.at-par={has_star}>
    if has_star { "★" } else { "+{extra}" }
  </sup>
}
