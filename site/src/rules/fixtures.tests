// Shorthands that the tests share.
import ./phrase { Phrase }
import ./splice { Cut }

pub fn said(text: Str) -> Phrase {
  Phrase.read(text) else panic("a word isn't in the dictionary")
}

pub fn cut_of(strip: Size, from: Size, to: Size) -> Cut { Cut { strip, from, to } }

// Their sounds are eye-k-a-n-ah-t-t-aw-k and n-oh-b-ah-d-ee-t-aw-t-m-ee.
pub fn first_strips() -> List<Phrase> { [said("I cannot talk."), said("Nobody taught me.")] }
