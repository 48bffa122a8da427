// Shorthands that the tests share.
import ./docket { Charge }
import ./phrase { Phrase }
import ./splice { Cut }
import ./statement { Statement }

pub fn said(text: Str) -> Phrase {
  Phrase.read(text) else panic("a word isn't in the dictionary")
}

pub fn cut_of(strip: Size, from: Size, to: Size) -> Cut { Cut { strip, from, to } }

// Their sounds are eye-k-a-n-ah-t-t-aw-k and n-oh-b-ah-d-ee-t-aw-t-m-ee.
pub fn first_strips() -> List<Phrase> { [said("I cannot talk."), said("Nobody taught me.")] }

// Two splices of "I love my lawyer", from The Talking's exhibit H.
pub const lawyer_in_five: List<Cut> = [
  cut_of(7, 1, 2), cut_of(7, 2, 3), cut_of(7, 11, 13), cut_of(7, 0, 2), cut_of(7, 2, 5),
]

pub const lawyer_in_three: List<Cut> = [cut_of(7, 1, 3), cut_of(7, 11, 13), cut_of(7, 0, 5)]

pub fn asked(charge: Charge, typed: Str) -> Statement {
  Statement.ask(charge, typed) catch _ { panic("the statement was refused") }
}

// A correct splice that has a piece for each sound.
pub fn sound_by_sound(statement: Statement) -> List<Cut> {
  statement.solution.flat_map(cut => {
    List.filled_by(cut.length(), at => cut_of(cut.strip, cut.from + at, cut.from + at + 1))
  })
}
