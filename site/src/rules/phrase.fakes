// One word that has these sounds, and needn't be in the dictionary.
pub fn made_up(sounds: [Sound]) -> Phrase {
  Phrase { text: "", words: [Word { text: "", from: 0, to: sounds.size }], sounds }
}
