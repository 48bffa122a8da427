// What tells one strip from another, wherever it's shown or named.

pub fn exhibit_letter(strip: Size) -> Text { "{Char(u8(65 + strip))}" }

// Steps of the golden angle keep neighboring strips far apart in color.
pub fn tape_hue(strip: Size) -> Int { (85 + strip * 137) % 360 }
