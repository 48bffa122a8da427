// The line under the bench, which says what has happened or what to do next.
import ../bench
import ../hints
import ../rules/ruling
import ../rules/sound { respell }
import ../rules/splice { Cut }
import ./exhibit { exhibit_letter }

pub const cutting_prompt =
  "Now pick the other end of the run, or the same sound again to cut just that."

// What's said when no cut is under way.
pub fn status() -> Text {
  verdict = bench.verdict else return advice()
  wanted = bench.wanted else return ruling.what_was_heard(bench.sounds)
  match verdict {
    :accepted => ruling.acceptance(bench.pieces.size, bench.par)
    :rejected => ruling.objection(bench.sounds, wanted.sounds)
  }
}

fn advice() -> Text {
  if bench.wanted is none {
    "Off the record, every strip is yours. Splice freely, or ask for a statement above."
  } else if bench.wanted?.sounds == bench.sounds
      and (hints.given.is_empty() or bench.pieces.size == bench.par) {
    "That looks incriminating. Squawk it!"
  } else if not hints.given.is_empty() {
    ending = if hints.next is none { "." } else { ", then…" }
    "For par, cut {hints.given.map(cut => describe(cut)).join(", then ")}{ending}"
  } else if bench.pieces.is_empty() {
    "Cut a run from a strip below: pick its first and last sound, or drag a mouse across it."
  } else {
    "Cut another piece, drag these into order, or hear what you have."
  }
}

fn describe(cut: Cut) -> Text {
  "{respell(splice.sounds_of(bench.strips, [cut]))} from exhibit {exhibit_letter(cut.strip)}"
}
