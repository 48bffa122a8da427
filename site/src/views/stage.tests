// The parrot's bubble, while it says a splice.
import test_tabs { BrowserTab, css, wait }
import ../boxes { is_scrolled_into, overhang, window_box }
import ../player { SilentSpeaker, phone, snip }
import ../rules/docket { Charge }
import ../rules/fixtures { asked, cut_of }
import ../rules/splice { Cut }
import ../saves { at_word, closed, gold_transcript, open_game }
import ../voice/speaker { Speaker }
import ../voice/tape

with test_tabs, Speaker = SilentSpeaker {}

// Follows a splice that the parrot has just begun, and looks in the middle of each beat. Returns
// how many tiles were lit in turn.
fn watch_bubble(tab: BrowserTab, charge: Charge, cuts: [Cut]) -> Int {
  var spoken = 0
  page = tab.bounding_box(css(".desk"))
  for beat in tape.of_splice(charge.case().denials, cuts) {
    wait(Duration.from_ms(beat.ms() / 2))
    if beat.cue is :speech(_, _) {
      tile = tab.bounding_boxes(css(".bubble .tile"))[spoken]
      expect tab.bounding_boxes(css(".bubble .sounding")) == [tile]
      expect is_scrolled_into(tile, tab.bounding_box(css(".spliced")))
      spoken += 1
    } else {
      expect tab.count(css(".bubble .sounding")) == 0
    }

    expect tab.bounding_box(css(".desk")) == page
    wait(Duration.from_ms(beat.ms() - beat.ms() / 2))
  }

  spoken
}

test "each of the longest statement's tiles is lit by itself, and is in view when it is" {
  set_time_limit(240s)
  size = each(phone, (1280, 800))
  statement = asked(:gold, "Massachusetts ".repeat(6))
  tab = open_game(
    closed(:gold),
    transcripts: gold_transcript([statement.phrase.text]),
    is_muted: true,
    window: size,
  )

  if size == phone { tab.click("Confession and transcript") }

  // It starts again from the top, even if the bubble had scrolled.
  tab.click("Play: {statement.phrase.text}")
  wait(4s)
  tab.click("Play: {statement.phrase.text}")
  expect overhang(tab.bounding_box(css(".bubble")), window_box(size)).down <= 0.0
  expect watch_bubble(tab, :gold, statement.solution) == 60
}

test "the bubble follows a piece of many rows, and doesn't bring the page back to it" {
  set_time_limit(240s)
  tab = open_game(at_word(:gold, 7), is_muted: true, window: phone)
  snip(tab, 0, 0, 0)
  snip(tab, 8, 0, 38)
  expect tab.bounding_box(css(".bubble")).y < 0.0
  expect watch_bubble(tab, :gold, [cut_of(8, 0, 39)]) == 39
}

test "each word of a confession lights its own tiles" {
  set_time_limit(120s)
  tab = open_game(at_word(:talking, 2))
  tab.click("Play it back")
  for round, sounds in [3, 4] {
    expect watch_bubble(tab, :talking, Charge.talking.case().solutions[round]) == sounds
    wait(Duration.from_ms(tape.pause.ms()))
  }
}
