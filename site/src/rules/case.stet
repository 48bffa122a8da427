// A case is a series of words that the court asks for, which add up to a confession.
import ./par { best_splice, is_best }
import ./phrase { Phrase }
import ./splice { Cut }

// The parrot volunteers this many denials before the first word is asked for.
pub const opening_denials = 2

pub type ScriptError = unknown_word(Text) | wrong_count | not_longer(Text) | cannot_be_made(Text)

pub type Case {
  pub readonly denials: List<Phrase>,
  pub readonly words: List<Phrase>,
  pub readonly solutions: List<List<Cut>>,
}
  // Every word earns a denial, and each denial has more sounds than the one before.
  claim @denials.size == @words.size + opening_denials
  claim every at in 1..@denials.size { @denials[at - 1].sounds.size < @denials[at].sounds.size }
  // Every word can be made from the strips that are there when it's asked for.
  claim @solutions.size == @words.size
  claim every round in 0..@words.size {
    is_best(@denials[..round + opening_denials], @solutions[round], @words[round].sounds)
  }

// Refuses a script that would break one of the game's rules.
pub fn Case.new(confession: Str, denial_texts: [Text]) -> Case {
  // The words and the denials are the script's, as the dictionary pronounces them.
  spec word_texts = confession.parts(' ')
  claim if succeeds {
    result.words.size == word_texts.size
      and every at in 0..word_texts.size { result.words[at].is_reading_of(word_texts[at]) }
  }

  claim if succeeds {
    result.denials.size == denial_texts.size
      and every at in 0..denial_texts.size { result.denials[at].is_reading_of(denial_texts[at]) }
  }

  words = confession.split(' ').map(text => read_phrase(text))
  denials = denial_texts.map(text => read_phrase(text))
  if denials.size != words.size + opening_denials { fail ScriptError.wrong_count }
  for at in 1..denials.size {
    if denials[at].sounds.size <= denials[at - 1].sounds.size {
      fail ScriptError.not_longer(denials[at].text)
    }
  }

  var solutions = List<List<Cut>>()
  for round, word in words {
    best = best_splice(denials[..round + opening_denials], word.sounds)
    solutions.push(best else fail ScriptError.cannot_be_made(word.text))
  }

  Case { denials, words, solutions }
}

fn read_phrase(text: Str) -> Phrase {
  claim if succeeds { result.is_reading_of(text) }

  Phrase.read(text) else fail ScriptError.unknown_word(text)
}

// The strips that can be cut once `round` words have been made.
pub fn Case.strips(self, round: Size) -> [Phrase] {
  require round <= @words.size

  // There are two at first, and each word earns the next denial.
  claim result.size == round + 2 and result.is_prefix_of(@denials)

  @denials[..round + opening_denials]
}

pub fn Case.par(self, round: Size) -> Size {
  require round < @words.size
  claim any cuts: List<Cut> {
    splice.makes(@strips(round), cuts, @words[round].sounds) and cuts.size == result
  }

  claim every cuts: List<Cut> {
    if splice.makes(@strips(round), cuts, @words[round].sounds) { result <= cuts.size }
  }

  @solutions[round].size
}
