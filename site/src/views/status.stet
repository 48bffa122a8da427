// The line under the bench, which says what has happened or what to do next.
import ../game
import ../rules/ruling
import ../rules/sound { respell }
import ../rules/splice { Cut }
import ./strips { exhibit_letter }

pub const cutting_prompt =
  "Now pick the other end of the run, or the same sound again to cut just that."

// What's said when no cut is under way.
pub fn status() -> Text {
  verdict = game.verdict else return advice()
  wanted = game.wanted else return ruling.transcript(game.sounds)
  match verdict {
    :accepted => ruling.acceptance(game.pieces.size, game.par)
    :rejected => ruling.objection(game.sounds, wanted.sounds)
  }
}

fn advice() -> Text {
  if game.wanted is none {
    "Off the record, every strip is yours. Splice freely, or ask for a statement above."
  } else if game.wanted?.sounds == game.sounds
      and (game.hints.is_empty() or game.pieces.size == game.par) {
    "That looks incriminating. Squawk it!"
  } else if not game.hints.is_empty() {
    ending = if game.next_hint is none { "." } else { ", then…" }
    "For par, cut {game.hints.map(cut => describe(cut)).join(", then ")}{ending}"
  } else if game.pieces.is_empty() {
    "Cut a run from a strip below: pick its first and last sound, or drag a mouse across it."
  } else {
    "Cut another piece, drag these into order, or hear what you have."
  }
}

fn describe(cut: Cut) -> Text {
  "{respell(splice.sounds_of(game.strips, [cut]))} from exhibit {exhibit_letter(cut.strip)}"
}
