// Brings into view whatever has just changed.
import ./rules/goal { Goal }
import ./rules/splice { Cut }

// In pixels. A browser stops scrolling at the end, so nothing has to be measured.
const past_the_end = 10_000_000

pub fn to_top() { Window.scroll("html", 0, 0) }
pub fn to_run(cut: Cut) { Window.scroll_into_view("sound-{cut.strip}-{cut.from}") }

// This moves the page too, if the bench is out of sight.
pub fn to_piece(id: Int) { Window.scroll_into_view("piece-{id}") }

// This scrolls only within the bench.
pub fn to_last_piece() { Window.scroll("pieces", 0, past_the_end) }

// A long statement's hints and objections overflow, and the newest hint or the fault comes last.
pub fn to_end_of_status(goal: Goal) {
  if goal is :statement(_) { Window.scroll("status", 0, past_the_end) }
}
