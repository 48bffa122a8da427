import ./sound { respell }

fn respelled(written: Str) -> Text? { pronounce(written).map(sounds => respell(sounds)) }

expect respelled("talk") == "t-aw-k"
expect respelled("Taught!") == "t-aw-t"
expect respelled("Grandma's,") == "g-r-a-n-d-m-ah-z"
expect respelled("xylophone") is none
expect respelled("") is none

expect spellings([:n, :ah, :t]) == ["knot", "not"]
expect spellings([:n, :ah]).is_empty()
expect spellings([]).is_empty()

test "no word is listed twice" {
  expect Set.of(entries.map(entry => entry.spelling)).size == entries.size
}

test "every word has a vowel" {
  for entry in entries { expect entry.sounds.any(sound => sound.is_vowel) }
}

// The ways in which English spells each sound. A new word may need another.
table ways_to_spell(sound: Sound) -> Str {
  :a   => "a"
  :ah  => "a o"
  :aw  => "a al au augh aw o ou ough"
  :ay  => "a ay eigh ey"
  :e   => "a ai e ea ie u"
  :ee  => "e ea ee ey i ie y"
  :er  => "ar er ir or ur"
  :eye => "ey i igh y"
  :i   => "a e ea ei i ui"
  :oh  => "o oa ou ow"
  :oo  => "ew o oo ou ough u wo"
  :ow  => "ou ow"
  :oy  => "awy oy"
  :uh  => "a ai e o ou u"
  :uu  => "oo oul"
  :ch  => "ch tch"
  :dh  => "th"
  :h   => "h wh"
  :j   => "dg g j"
  :k   => "c ck k q"
  :m   => "m mb"
  :n   => "kn n"
  :ng  => "n ng"
  :r   => "r wr"
  :s   => "c s z"
  :sh  => "ci sh"
  :t   => "ed t z"
  :v   => "f v"
  :w   => "u w wh"
  :z   => "s z"
  :zh  => "s"
  else => sound.name
}

// Whether the letters spell these sounds, in order. An e or an h may be silent, and a consonant may
// be written twice.
fn can_spell(letters: Str, sounds: [Sound]) -> Bool {
  if letters.bytes.first() is some('e' | 'h') and can_spell(letters[1..], sounds) { return true }
  sound = sounds.first() else return letters.is_empty()
  for way in "{ways_to_spell(sound)} {sound.name}{sound.name}".split(' ') {
    if letters.strip_prefix(way) is some(rest) and can_spell(rest, sounds[1..]) { return true }
  }

  false
}

// Rewrites the few spellings whose letters don't follow their sounds one by one.
fn regularized(spelling: Str) -> Text {
  if spelling is "one" | "everyone" { return spelling.replace("one", "won") }
  if spelling is "apple" | "humble" | "single" { return spelling.replace("le", "el") }
  spelling.replace("x", "ks").replace("'", "").replace("-", "")
}

test "every word's sounds can be read from its spelling" {
  misfits = entries.filter(entry => not can_spell(regularized(entry.spelling), entry.sounds))
  expect misfits.map(entry => entry.spelling) == []
}

test "that check refuses sounds that are wrong, missing, extra or out of order" {
  expect not can_spell("grammar", [:b, :oo, :t])
  expect not can_spell("grammar", [:g, :r, :oo, :m, :er])
  expect not can_spell("grammar", [:g, :a, :m, :er])
  expect not can_spell("grammar", [:g, :r, :a, :m, :er, :z])
  expect not can_spell("grammar", [:g, :a, :r, :m, :er])
}

test "the key to the sounds underlines letters that can make each one" {
  for sound in Sound.all {
    [_, underlined, _] = sound.example.split('_').list() else panic("it needs two underscores")
    expect can_spell(underlined, [sound])
    if pronounce(sound.example.replace("_", "")) is some(sounds) { expect sounds.has(sound) }
  }
}

test "every word is found by its spelling and by its sounds" {
  for entry in entries {
    expect pronounce("{entry.spelling.upper_ascii()}?") == entry.sounds
    expect spellings(entry.sounds).has(entry.spelling)
  }
}
