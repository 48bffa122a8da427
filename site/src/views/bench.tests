// A bench that has more pieces than it can show at once.
import json
import random
import test_tabs { BrowserTab, css, wait }
import ../boxes { is_scrolled_into, overhang, window_box }
import ../player {
  SilentSpeaker, handle, marked, piece, pieces_and_par, remove_button, snip, spliced, tile, windows,
}
import ../rules/fixtures { cut_of }
import ../rules/splice { Cut }
import ../saves { at_word, gold_transcript, open_game }
import ../voice/speaker { Speaker }

with test_tabs, Speaker = SilentSpeaker {}

// Opens The Gold with these pieces left on one of its benches, and GUILTY in its transcript.
fn open_bench(
  size: (Int, Int),
  round: Size,
  cuts: List<Cut>,
  has_touch: Bool = false,
) -> BrowserTab {
  tab = open_game(
    at_word(:gold, round),
    transcripts: gold_transcript(["guilty"]),
    drafts: json.fill(`{"benches": {"gold": [[?, ?]]}}`, round, cuts),
    is_muted: true,
    window: size,
    has_touch: has_touch,
  )

  tab.set_frame_rate(4)
  tab
}

// Whether the target is wholly inside the block that the pieces scroll in, and inside the bench.
fn shows_whole(tab: BrowserTab, target: Str) -> Bool {
  box = tab.bounding_box(target)
  tab.bounding_boxes(css(".bench, .block")).all(frame => is_scrolled_into(box, frame))
}

test "each of ten pieces shows as it's cut on a phone, and the first can then be removed" {
  set_time_limit(120s)
  tab = open_bench((360, 740), 7, [])
  for index, at in [2, 3, 4, 33, 34, 9, 10, 11, 12, 13] {
    snip(tab, 8, at, at)
    expect shows_whole(tab, piece(index + 1))
  }

  expect spliced(tab) == "m a s uh ch oo s i t s"
  expect not shows_whole(tab, piece(1))
  tab.scroll_by(css(".block"), 0.0, -500.0)
  expect shows_whole(tab, piece(1))
  tab.click(remove_button(1))
  expect (spliced(tab), pieces_and_par(tab)[0]) == ("a s uh ch oo s i t s", "9")
}

test "the first and last of sixty pieces can be reached by scrolling, and by the keyboard" {
  set_time_limit(240s)
  tab = open_bench(each((360, 740), (1280, 800)), 7, List.filled(60, cut_of(8, 2, 3)))
  for (number, distance) in [(60, 5000.0), (1, -5000.0)] {
    tab.scroll_by(css(".block"), 0.0, distance)
    expect shows_whole(tab, piece(number))
  }

  tab.press_in("Hint", "shift+tab")
  expect tab.is_focused(remove_button(60)) and shows_whole(tab, piece(60))
  for _ in 0..2 * 59 { tab.press("shift+tab") }
  expect tab.is_focused(remove_button(1)) and shows_whole(tab, piece(1))
}

// Overflows the bench with runs of exhibit I, one of which is that whole denial. Where the bench
// has least room, the case is closed, so that its confession squeezes the pieces too.
fn open_full_bench(size: (Int, Int), edit dice: random.Rng) -> BrowserTab {
  var cuts = List<Cut>()
  for _ in 0..7 {
    from = dice.below(25)
    cuts.push(cut_of(8, from, from + 1 + dice.below(14)))
  }

  cuts.insert(1 + dice.below(6), cut_of(8, 0, 39))
  open_bench(size, if size.1 == 580 { 8 } else { 7 }, cuts)
}

// Whether each match shows whole, or else fills the block because it's taller.
fn is_in_view(tab: BrowserTab, selector: Str) -> Bool {
  boxes = tab.bounding_boxes(css(".bench, .block, {selector}"))
  boxes.size > 2 and boxes[2..].all(box => boxes[..2].all(frame => {
    overhang(box, frame).down < 1.0 or overhang(frame, box).down < 1.0
  }))
}

fn shows_focus(tab: BrowserTab) -> Bool { is_in_view(tab, ".block li:has(:focus), .block :focus") }

test "in any window, scrolling reaches every piece, and the keyboard shows each that it comes to" {
  set_time_limit(480s)
  size = windows[each(0..windows.size)]
  var dice = random.new(size.0 + size.1)
  tab = open_full_bench(size, edit dice)
  tab.scroll_by(css(".block"), 0.0, 5000.0)
  expect shows_whole(tab, remove_button(8)) and not shows_whole(tab, piece(1))
  tab.scroll_by(css(".block"), 0.0, -5000.0)
  expect shows_whole(tab, css(".block li:first-child .tile:first-child"))

  tab.focus(handle(1))
  for (key, last) in [("tab", remove_button(8)), ("shift+tab", handle(1))] {
    for _ in 0..15 {
      tab.press(key)
      expect shows_focus(tab) and tab.bounding_box(css(":focus")).overlaps(window_box(size))
    }

    expect tab.is_focused(last)
  }
}

test "in any window, a piece that's cut or moved is shown, and the strips stay where they were" {
  set_time_limit(480s)
  size = windows[each(0..windows.size)]
  var dice = random.new(size.0 + size.1)
  tab = open_full_bench(size, edit dice)
  for count in 9..12 {
    // Exhibit A is at the foot of the page, so in a short window the bench is out of sight.
    tab.press_in(tile(0, dice.below(6)), "enter")
    strips = tab.bounding_box(css(".strips"))
    tab.press("enter")
    expect shows_whole(tab, piece(count)) and tab.bounding_box(css(".strips")) == strips

    (from, to) = (1 + dice.below(count), 1 + dice.below(count))
    name = tab.name_of(handle(from))
    tab.press_in(handle(from), "space")
    for _ in 0..(to - from).abs() {
      tab.press(if to < from { "left" } else { "right" })
    }

    expect is_in_view(tab, ".sortable-gap")
    tab.press("space")
    wait(1s)
    expect tab.name_of(handle(to)) == name and shows_focus(tab)
  }
}

test "a piece that's put down in a half-hidden row is shown, even with a cut under way" {
  set_time_limit(240s)
  (height, length) = each((740, 1), (740, 14), (570, 14))
  others = List.filled(14, cut_of(0, 0, 1))
  tab = open_bench((360, height), 7, [cut_of(8, 2, 2 + length)] + others)
  tab.click(tile(8, 0))
  strips = tab.bounding_box(css(".strips"))

  // It's either dragged, or moved by a click on its handle and another on its new place.
  is_drag = each(true, false)
  tab.hover(handle(1))
  tab.pointer_down()
  if not is_drag { tab.pointer_up() }
  tab.point_at(css(".block"), 160.0, 95.0)
  if not is_drag { tab.pointer_down() }
  tab.pointer_up()
  wait(1s)
  expect spliced(tab).starts_with("eye")
  expect shows_whole(tab, css(".block li:has([aria-label^='Move m'])"))
  expect (marked(tab), tab.bounding_box(css(".strips"))) == ("eye", strips)
}

test "the keyboard can go through the pieces during a cut, and the page stays where it was" {
  set_time_limit(120s)
  tab = open_bench((360, 740), 7, List.filled(15, cut_of(8, 2, 3)))
  tab.press_in(tile(0, 0), "enter")
  strips = tab.bounding_box(css(".strips"))
  for number in [15, 1, 8] {
    tab.press_in(handle(number), "tab")
    expect shows_whole(tab, piece(number)) and tab.bounding_box(css(".strips")) == strips
  }
}

test "a finger scrolls the pieces without moving any" {
  set_time_limit(120s)
  cuts = List.filled_by(10, at => cut_of(8, at, at + 1))
  tab = open_bench((360, 740), 7, cuts, has_touch: true)
  expect not shows_whole(tab, piece(10))
  tab.finger_down(css(".block"), 55.0, 60.0)
  tab.finger_move(css(".block"), 55.0, -60.0)
  tab.finger_up()
  expect shows_whole(tab, piece(10)) and spliced(tab) == "eye a m a s k i ng h oo"
}

test "in any window, the last piece that's reused is shown" {
  set_time_limit(480s)

  // Only in the last does the transcript stay in sight while the bench scrolls away.
  size = (windows[..] + [(1000, 500)])[each(0..=windows.size)]
  var dice = random.new(size.0 + size.1)
  tab = open_bench(size, 8, List.filled_by(12, _ => cut_of(8, 2, 3 + dice.below(9))))
  for count in [16, 20] {
    // In a short window, this takes the bench out of sight.
    tab.focus(tile(0, 0))
    if size.0 < 896 { tab.click("Confession and transcript") }
    tab.click("Reuse: guilty")
    box = tab.bounding_box(piece(count))
    expect shows_whole(tab, piece(count)) and overhang(box, window_box(size)).down < 1.0
    expect not tab.overflows_horizontally(css("html"))
  }
}

test "where the bench is in sight, reusing leaves the page and the focus where they were" {
  set_time_limit(120s)
  tab = open_bench((1280, 800), 8, List.filled(60, cut_of(8, 2, 3)))
  tab.focus(tile(0, 0))
  strips = tab.bounding_box(css(".strips"))
  expect strips.y < 200.0
  tab.focus("Reuse: guilty")
  for count in [64, 68] {
    tab.press("enter")
    expect shows_whole(tab, piece(count)) and tab.bounding_box(css(".strips")) == strips
  }
}
