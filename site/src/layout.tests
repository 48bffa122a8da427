// Where things are in the window, since the bench stays in view while the strips scroll under it.
// These play The Gold, which ends with the longest word and the longest denial.
import test_tabs { BrowserTab, css, wait }
import ./boxes { overhang, window_box }
import ./player { SilentSpeaker, ask, snip, spliced, tile, windows }
import ./saves { at_word, open_game }
import ./voice/speaker { Speaker }

with test_tabs, Speaker = SilentSpeaker {}

// Whether it's between the window's top and bottom, and none of it is behind the bench.
fn can_be_seen(tab: BrowserTab, target: Str, size: (Int, Int)) -> Bool {
  box = tab.bounding_box(target)
  overhang(box, window_box(size)).down <= 0.0 and not box.overlaps(tab.bounding_box(css(".bench")))
}

test "a hint shows its run in half of a laptop's screen, and on a phone that's on its side" {
  size = each((920, 700), (740, 360))
  tab = open_game(at_word(:gold, 7), is_muted: true, window: size)
  for (first, last) in [(2, 4), (33, 34), (10, 14)] { snip(tab, 8, first, last) }
  tab.focus(tile(0, 0))
  tab.press("h")
  expect can_be_seen(tab, tile(8, 2), size)
}

test "the keyboard's place on a strip isn't hidden behind the bench" {
  set_time_limit(120s)
  tab = open_game(at_word(:gold, 7), is_muted: true, window: (920, 700))
  for (first, last) in [(2, 4), (33, 34), (10, 14)] { snip(tab, 8, first, last) }
  tab.focus(tile(0, 0))
  for _ in 0..12 { tab.press("shift+tab") }
  expect tab.is_focused(tile(6, 0)) and can_be_seen(tab, tile(6, 0), (920, 700))
}

// Has the court object to six whole denials, which makes the bench as tall as it can be.
fn overfill_bench(tab: BrowserTab) {
  for _ in 0..6 { snip(tab, 8, 0, 38) }
  tab.press("s")
}

test "in any window, whatever is scrolled to on a strip can be seen, however full the bench is" {
  set_time_limit(480s)
  tab = open_game(at_word(:gold, 7), is_muted: true, window: (1280, 800))
  overfill_bench(tab)
  for size in windows {
    tab.reload()
    tab.resize(size.0, size.1)
    tab.press_in(tile(0, 0), "s")
    for key in List.filled(8, "shift+tab") + ["end", "home", "tab", "tab"] {
      tab.press(key)
      expect can_be_seen(tab, css(":focus"), size)
    }

    for (first, last) in [(2, 4), (33, 34), (9, 13)] {
      tab.press("h")
      expect can_be_seen(tab, tile(8, first), size) and can_be_seen(tab, tile(8, last), size)
    }
  }
}

test "a straight drag after an objection cuts all that it crosses" {
  tab = open_game(at_word(:gold, 7), is_muted: true, window: (1024, 900))
  snip(tab, 8, 3, 9)
  tab.press("s")

  // The points are measured from the page, as a hand doesn't follow a strip that moves.
  run = List.filled_by(5, at => tab.bounding_box(tile(8, 2 + at)))
  for at, box in run {
    tab.point_at(css(".court"), box.x + 15.0, box.y + 28.0)
    if at == 0 { tab.pointer_down() }
  }

  tab.pointer_up()
  expect spliced(tab) == "a s k i ng h oo m a s k i"
}

fn top_of_strips(tab: BrowserTab) -> F64 {
  tab.bounding_box(css(".strips")).y - tab.bounding_box(css(".court")).y
}

test "in any window, the strips stay still during a cut, whatever the court and the parrot say" {
  set_time_limit(480s)
  tab = open_game(at_word(:gold, each(7, 8)), is_muted: true, window: (1280, 800))
  tab.set_frame_rate(4)
  snip(tab, 8, 3, 15)
  for size in windows {
    tab.reload()
    tab.resize(size.0, size.1)
    for keys in ["escape", "h h h", "s"] {
      for key in keys.split(' ') { tab.press(key) }
      before = top_of_strips(tab)
      tab.press_in(tile(8, 2), "enter")
      expect top_of_strips(tab) == before
      wait(3s)
      expect top_of_strips(tab) == before
      tab.press("escape")
    }
  }
}

test "in any window, no example words touch, and the keyboard shows each wanted sound" {
  set_time_limit(480s)
  round = each(8, 7)
  tab = open_game(at_word(:gold, round), is_muted: true, window: (1280, 800))

  // These have the widest examples, "moon" and "vision".
  if round == 8 {
    ask(tab, "Massachusetts treasure moo oops Massachusetts Massachusetts")
  }

  for size in windows {
    tab.resize(size.0, size.1)
    examples = tab.bounding_boxes(css(".wanted .example"))
    for at in 1..examples.size {
      expect examples[at].x - examples[at - 1].x - examples[at - 1].width >= 3.0
    }

    tab.focus(css("#wanted-1"))
    for key in ["end", "home"] {
      tab.press(key)
      (sound, row) = (tab.bounding_box(css(":focus")), tab.bounding_box(css(".wanted")))
      expect overhang(sound, row).across <= 1.0
    }

    expect not tab.overflows_horizontally(css("html"))
  }
}

test "in any window, the longest statement's hints can be seen, and its strips stay still" {
  set_time_limit(480s)
  tab = open_game(at_word(:gold, 8), is_muted: true, window: (1280, 800))
  tab.set_frame_rate(4)
  ask(tab, "Massachusetts ".repeat(6))
  overfill_bench(tab)
  for size in windows {
    tab.reload()
    tab.resize(size.0, size.1)
    for (first, last) in [(2, 4), (33, 34), (9, 13)] {
      tab.press("h")
      expect can_be_seen(tab, tile(8, first), size) and can_be_seen(tab, tile(8, last), size)
    }

    before = top_of_strips(tab)
    tab.press_in(tile(8, 2), "enter")
    expect top_of_strips(tab) == before
  }
}
