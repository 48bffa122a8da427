// Completes the word that's before the caret, wherever in a typed line that is.
import unicode
import ./dictionary { straightened }

// A line, parted at its caret.
pub data Typing { before: Text, after: Text }

pub fn Typing.new(line: Str, caret: Size) -> Typing {
  before = line.first_bytes(caret)
  Typing { before, after: line.trim_prefix(before) }
}

// The words that begin with what's been typed of one. If none of it has, nothing is suggested.
pub fn Typing.suggestions(self, words: [Text]) -> List<Text> {
  prefix = straightened(@start_of_word()).lower_ascii()
  words.filter(word => not prefix.is_empty() and word.starts_with(prefix))
}

// The line once this suggestion has been picked.
pub fn Typing.completed(self, word: Str) -> Typing {
  Typing { before: "{@before.trim_suffix(@start_of_word())}{word} ", after: kept_of(@after) }
}

fn Typing.start_of_word(self) -> Str { @before.cut_last(' ').1 else @before }

// Whatever touches the caret is taken for the end of the word that's being mended, unless it's a
// word by itself.
fn kept_of(after: Str) -> Str {
  next = unicode.words(after).first() else ""
  is_word = dictionary.pronounce(straightened(next)) is not none
  rest = if is_word { after } else { after.trim_prefix(next) }

  // The suggestion brings a space of its own.
  rest.trim_prefix(" ")
}
