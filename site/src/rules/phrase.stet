import ./dictionary
import ./sound { Sound }

// A written word, and the range of its phrase's sounds that it stands for.
pub data Word { text: Text, from: Size, to: Size }

// Something that can be said: a denial, a word of a confession or a statement. Its sounds run on
// with no gaps between the words, as they do in speech.
pub type Phrase {
  pub readonly text: Text,
  pub readonly words: List<Word>,
  pub readonly sounds: List<Sound>,
}
  // A strip is drawn and spoken word by word, so its words have to cover each sound once, in order.
  claim every word in @words { word.from <= word.to <= @sounds.size }
  claim every at in 0..@words.size { @words[at].from == end_of(@words[..at]) }
  claim end_of(@words) == @sounds.size

pub spec fn end_of(words: [Word]) -> Int { words.last()?.to else 0 }

// Whether the phrase has just this text's words, each with its sounds from the dictionary.
pub spec fn Phrase.is_reading_of(self, text: Str) -> Bool {
  written = text.parts(' ')
  @text == text and @words.size == written.size and every at in 0..@words.size {
    word = @words[at]
    word.text == written[at] and dictionary.pronounce(word.text) == @sounds[word.from..word.to]
  }
}

// Returns none if a word isn't in the dictionary.
pub fn Phrase.read(text: Str) -> Phrase? {
  claim (result is none) == any written in text.parts(' ') { dictionary.pronounce(written) is none }
  claim if result is some(phrase) { phrase.is_reading_of(text) }

  var words = List<Word>(), sounds = List<Sound>()
  for written in text.split(' ') {
    from = sounds.size
    sounds.append(try dictionary.pronounce(written))
    words.push(Word { text: written, from, to: sounds.size })
  }

  Phrase { text, words, sounds }
}
