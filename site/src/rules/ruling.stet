// What the court says about a splice once it has been heard, a request that it refuses, or pieces
// that are about to be erased.
import ./dictionary
import ./requests { Request }
import ./sound { Sound, respell }
import ./splice { matching_start }
import ./statement { Refusal }

pub fn acceptance(pieces: Size, par: Size) -> Text {
  count = pieces.with_noun("piece", "pieces")
  score = if pieces == par {
    "That's par: it can't be done in fewer."
  } else {
    "It can be done in {par}."
  }

  "On the record, in {count}! {score}"
}

// Explains the first way in which a splice differs from the word that was wanted.
pub fn objection(heard: [Sound], wanted: [Sound]) -> Text {
  require heard != wanted

  at = matching_start(heard, wanted)
  fault = if at == heard.size {
    "It still needs {respell(wanted[at..])}."
  } else if at == wanted.size {
    "It should stop before {respell(heard[at..])}."
  } else {
    "Sound {at + 1} should be {describe(wanted[at])}, not {describe(heard[at])}."
  }

  "Objection! {what_was_heard(heard)} {fault}"
}

// Names the word that these sounds make, if it's in the dictionary.
pub fn what_was_heard(heard: [Sound]) -> Text {
  words = dictionary.spellings(heard).map(spelling => quoted(spelling))
  "The court heard {if words.is_empty() { respell(heard) } else { words.join(" or ") }}."
}

pub fn refusal(reason: Refusal) -> Text {
  match reason {
    :word_count(count) => "A statement has one to six words, and that has {count}."
    :unknown(word) => "{quoted(word)} isn't in the dictionary."
    :lacking(word, sounds) => {
      needs = sounds.map(sound => describe(sound)).join(" and ")
      "{quoted(word)} needs {needs}, which this case's strips lack."
    }
  }
}

pub fn warning(losses: [Request]) -> Text {
  names = losses.map(loss => {
    "{loss.cuts.size.with_noun("piece", "pieces")} of “{loss.statement.phrase.text.upper_ascii()}”"
  })

  "This will erase {names.join(" and ")}."
}

// Leaves out a closing mark, unless that's all there is, or there are several.
fn quoted(word: Str) -> Text {
  bare = dictionary.unpunctuated(word)
  keeps_marks = bare.is_empty() or dictionary.unpunctuated(bare) != bare
  "“{(if keeps_marks { word } else { bare }).upper_ascii()}”"
}

fn describe(sound: Sound) -> Text { "{sound.name} as in “{sound.example.replace("_", "")}”" }
