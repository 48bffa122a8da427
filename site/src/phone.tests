// These play The Gold, whose last word is the longest, and has the most strips.
import test_tabs { BrowserTab, css }
import ./boxes { overhang, window_box }
import ./player {
  SilentSpeaker, ask, heading, marked, phone, piece, pieces_and_par, spliced, statement_field,
  status, tile, transcript,
}
import ./rules/fixtures { asked }
import ./saves { at_word, gold_transcript, open_game }
import ./voice/speaker { Speaker }

with test_tabs, Speaker = SilentSpeaker {}

test "the longest word fits a phone, and leaves room for the strips" {
  tab = open_game(at_word(:gold, 7), window: phone, has_touch: true)
  expect heading(tab) == "Massachusetts"
  expect not tab.overflows_horizontally(css("html"))
  expect tab.bounding_box(css(".bench")).height < 300.0
}

test "two taps cut a run" {
  tab = open_game(at_word(:gold, 7), window: phone, has_touch: true)
  tab.tap(tile(8, 2))
  tab.tap(tile(8, 4))
  expect spliced(tab) == "m a s"
}

test "a finger that scrolls cuts nothing" {
  tab = open_game(at_word(:gold, 7), window: phone, has_touch: true)
  tab.finger_down(tile(8, 2), 10, 10)
  tab.finger_move(tile(8, 4), 10, -150)
  tab.finger_up()
  expect (marked(tab), spliced(tab)) == ("", "")
}

test "scrolling between the two taps keeps the first" {
  tab = open_game(at_word(:gold, 7), window: phone, has_touch: true)
  tab.tap(tile(8, 2))
  tab.finger_down(tile(8, 5), 10, 10)
  tab.finger_move(tile(8, 5), 10, -100)
  tab.finger_up()
  expect marked(tab) == "m"
}

// Whether all of it is in the window, and inside the box that it scrolls in.
fn shows_within(tab: BrowserTab, target: Str, frame: Str) -> Bool {
  box = tab.bounding_box(target)
  overhang(box, window_box(phone)).is_at_most(0.0)
    and overhang(box, tab.bounding_box(frame)).is_at_most(1.0)
}

test "the longest statement leaves room to cut, and can be made at par by touch" {
  set_time_limit(240s)
  tab = open_game(at_word(:gold, 8), window: phone, has_touch: true)
  tab.set_frame_rate(4)
  tab.tap("Turn the sound off")
  tab.type(statement_field, "Massachusetts ".repeat(6))
  tab.tap("Ask")
  expect tab.count(css(".wanted li")) == 60 and pieces_and_par(tab) == ["0", "18"]
  (row, first, last) = (css(".wanted"), css("#wanted-0"), css("#wanted-59"))
  expect shows_within(tab, first, row) and not shows_within(tab, last, row)
  tab.scroll_by(row, 5000.0, 0.0)
  expect shows_within(tab, last, row) and not shows_within(tab, first, row)

  var done = 0
  for cut in asked(:gold, "Massachusetts ".repeat(6)).solution {
    for at in [cut.from, cut.to - 1] { tab.tap(tile(cut.strip, at)) }
    done += cut.length()
    expect done == 60 or shows_within(tab, css("#wanted-{done}"), row)
    expect tab.bounding_box(css(".bench")).height < 400.0
  }

  expect not tab.overflows_horizontally(css("html"))
  tab.tap("Squawk it")
  expect status(tab) == "On the record, in 18 pieces! That's par: it can't be done in fewer."
  expect shows_within(tab, css(".bubble"), css(".court"))
  expect shows_within(tab, css("#status"), css(".court"))
}

test "a closed case's confession and transcript unfold above the strips" {
  set_time_limit(120s)
  tab = open_game(
    at_word(:gold, 8),
    transcripts: gold_transcript(["guilty"]),
    window: phone,
    has_touch: true,
  )
  expect shows_within(tab, "Confession and transcript", css(".court"))
  expect not tab.is_visible("Play it back")
  tab.tap("Confession and transcript")
  for target in ["Play it back", "Play: guilty", css(".bubble")] {
    expect shows_within(tab, target, css(".court"))
  }

  expect transcript(tab) == ["guilty★"]
  tab.tap("Try again: guilty")
  expect heading(tab) == "guilty" and not tab.is_visible("Play it back")
}

test "the papers stay unfolded through an objection and a cut, and fold away for a success" {
  set_time_limit(120s)
  tab = open_game(at_word(:gold, 8), window: phone, has_touch: true)
  ask(tab, "ten no")
  for at in [28, 30] { tab.tap(tile(9, at)) }

  tab.tap("Confession and transcript")
  tab.tap("Squawk it")
  expect status(tab).starts_with("Objection!") and tab.is_visible("Play it back")
  for at in [5, 6] { tab.tap(tile(9, at)) }

  expect spliced(tab) == "t e n n oh" and tab.is_visible("Play it back")
  tab.tap("Squawk it")
  expect status(tab).starts_with("On the record") and not tab.is_visible("Play it back")
}

test "the longest statement is made by reusing one word six times, by touch" {
  set_time_limit(240s)
  tab = open_game(
    at_word(:gold, 8),
    transcripts: gold_transcript(["Massachusetts"]),
    window: phone,
    has_touch: true,
  )
  tab.set_frame_rate(4)
  tab.tap("Turn the sound off")
  ask(tab, "Massachusetts ".repeat(6))
  for count in 1..=6 {
    tab.tap("Confession and transcript")
    expect not tab.overflows_horizontally(css("html"))
    tab.tap("Reuse: Massachusetts")
    expect not tab.is_visible("Reuse: Massachusetts") and tab.is_focused(css(".bench"))
    expect shows_within(tab, piece(3 * count), css(".block"))
    expect not tab.overflows_horizontally(css("html"))
  }

  expect spliced(tab) == "m a s uh ch oo s i t s ".repeat(6).trim()
  tab.tap("Squawk it")
  expect status(tab) == "On the record, in 18 pieces! That's par: it can't be done in fewer."
  tab.tap("Confession and transcript")
  expect transcript(tab) == ["{"Massachusetts ".repeat(6).trim()}★", "Massachusetts★"]
}

test "on the narrowest phone, the longest word stays whole beside its five buttons" {
  set_time_limit(120s)
  tab = open_game(
    at_word(:gold, 8),
    transcripts: gold_transcript(["ten", "Massachusetts"]),
    window: (305, 580),
    has_touch: true,
  )
  tab.tap("Confession and transcript")
  [long, short] = tab.bounding_boxes(css(".wording")) else panic("there should be two entries")
  expect long.height == short.height and not tab.overflows_horizontally(css(".statements ul"))
  expect tab.bounding_boxes(css(".statements button")).all(box => box.width >= 24.0)
}
