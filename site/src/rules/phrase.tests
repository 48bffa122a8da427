import ./sound { respell }

test "a sentence is one run of sounds, and knows where its words are" {
  phrase = Phrase.read("I cannot talk.") else panic("a word is missing")
  expect respell(phrase.sounds) == "eye-k-a-n-ah-t-t-aw-k"
  expect phrase.words.map(word => "{word.text} {word.from}-{word.to}")
    == ["I 0-1", "cannot 1-6", "talk. 6-9"]
}

expect Phrase.read("I cannot yodel.") is none
