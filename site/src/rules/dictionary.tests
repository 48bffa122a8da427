import ./sound { respell }

fn respelled(written: Str) -> Text? { pronounce(written).map(sounds => respell(sounds)) }

expect respelled("talk") == "t-aw-k"
expect respelled("Taught!") == "t-aw-t"
expect respelled("Grandma's,") == "g-r-a-n-d-m-ah-z"
expect respelled("xylophone") is none
expect respelled("") is none

expect spellings([:n, :ah, :t]) == ["knot", "not"]
expect spellings([:n, :ah]).is_empty()
expect spellings([]).is_empty()

test "no word is listed twice" {
  expect Set.of(entries.map(entry => entry.spelling)).size == entries.size
}

test "every word has a vowel" {
  for entry in entries { expect entry.sounds.any(sound => sound.is_vowel) }
}
