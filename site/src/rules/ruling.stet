// What the court says about a splice once it has been heard.
import ./dictionary
import ./sound { Sound, respell }
import ./splice { matching_start }

pub fn acceptance(pieces: Size, par: Size) -> Text {
  count = pieces.with_noun("piece", "pieces")
  score = if pieces == par {
    "That's par: it can't be done in fewer."
  } else {
    "It can be done in {par}."
  }

  "On the record, in {count}! {score}"
}

// Explains the first way in which a splice differs from the word that was wanted.
pub fn objection(heard: [Sound], wanted: [Sound]) -> Text {
  require heard != wanted

  at = matching_start(heard, wanted)
  fault = if at == heard.size {
    "It still needs {respell(wanted[at..])}."
  } else if at == wanted.size {
    "It should stop before {respell(heard[at..])}."
  } else {
    "Sound {at + 1} should be {describe(wanted[at])}, not {describe(heard[at])}."
  }

  "Objection! {transcript(heard)} {fault}"
}

// Names the word that these sounds make, if it's in the dictionary.
pub fn transcript(heard: [Sound]) -> Text {
  words = dictionary.spellings(heard).map(spelling => "“{spelling.upper_ascii()}”")
  "The court heard {if words.is_empty() { respell(heard) } else { words.join(" or ") }}."
}

fn describe(sound: Sound) -> Text { "{sound.name} as in “{sound.example.replace("_", "")}”" }
