// What the parrot can be asked to say under cross-examination, from all of a closed case's strips.
import unicode
import ./dictionary
import ./docket { Charge }
import ./par { best_splice, is_best }
import ./phrase { Phrase }
import ./sound { Sound }
import ./splice { Cut, makes }

pub const max_words = 6

pub type Statement {
  pub readonly charge: Charge,
  pub readonly phrase: Phrase,
  pub readonly solution: List<Cut>,
}
  // It has one to six words, and their sounds from the dictionary, end to end.
  claim @phrase.is_reading_of(@phrase.text) and 1 <= @phrase.words.size <= max_words
  // Its case's strips can make it, and no splice of them has fewer pieces than its solution.
  claim is_best(@charge.case().denials, @solution, @phrase.sounds)
  // It follows from its case and its wording, so those are all that a save needs.
  claim Phrase.read(@phrase.text) == @phrase
  claim best_splice(@charge.case().denials, @phrase.sounds) == @solution

pub type Refusal = word_count(Size) | unknown(Text) | lacking(word: Text, sounds: List<Sound>)

// Reads a wording that's already tidy, as a saved one is.
pub fn Statement.read(charge: Charge, wording: Str) -> Statement? {
  claim if result is some(statement) {
    statement.charge == charge and statement.phrase.text == wording
  }

  claim (result is not none)
    == (Phrase.read(wording) is some(phrase)
      and phrase.words.size <= 6
      and any cuts: List<Cut> { makes(charge.case().denials, cuts, phrase.sounds) })

  phrase = try Phrase.read(wording)
  if phrase.words.size > max_words { return none }
  Statement { charge, solution: try best_splice(charge.case().denials, phrase.sounds), phrase }
}

// Reads what the player has typed, or fails with the first thing that's wrong with it.
pub fn Statement.ask(charge: Charge, typed: Str) -> Statement {
  claim if succeeds { result.charge == charge }

  straight = dictionary.straightened(typed)
  words = unicode.words(straight)
  if words.is_empty() or words.size > max_words { fail Refusal.word_count(words.size) }
  for word in words {
    sounds = dictionary.pronounce(word) else fail Refusal.unknown(word)
    lacking = lacking_sounds(charge.case().denials, sounds)
    if not lacking.is_empty() { fail Refusal.lacking(word, lacking) }
  }

  Statement.read(charge, words.join(" ")) else panic("each of its sounds is on a strip")
}

// The dictionary's words that this case can make.
pub fn vocabulary(charge: Charge) -> List<Text> {
  dictionary.words.filter(word => Statement.read(charge, word) is not none)
}

// Those of the sounds that are on none of the strips, once each.
fn lacking_sounds(strips: [Phrase], sounds: [Sound]) -> List<Sound> {
  claim every sound: Sound {
    result.has(sound)
      == (sounds.has(sound) and every strip in strips { not strip.sounds.has(sound) })
  }

  var lacking = List<Sound>()
  for sound in sounds {
    if not lacking.has(sound) and not strips.any(strip => strip.sounds.has(sound)) {
      lacking.push(sound)
    }
  }

  lacking
}

pub fn Statement.sounds_like(self, other: Statement) -> Bool {
  @phrase.sounds == other.phrase.sounds
}
