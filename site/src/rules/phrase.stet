import ./dictionary
import ./sound { Sound }

// A written word, and the range of its phrase's sounds that it stands for.
pub data Word { text: Text, from: Size, to: Size }

// Something that can be said: a denial, or a word that the court asks for. Its sounds run on with
// no gaps between the words, as they do in speech.
pub data Phrase { text: Text, words: List<Word>, sounds: List<Sound> }

// Returns none if a word isn't in the dictionary.
pub fn Phrase.read(text: Str) -> Phrase? {
  var words = List<Word>(), sounds = List<Sound>()
  for written in text.split(' ') {
    from = sounds.size
    sounds.append(try dictionary.pronounce(written))
    words.push(Word { text: written, from, to: sounds.size })
  }

  Phrase { text, words, sounds }
}
