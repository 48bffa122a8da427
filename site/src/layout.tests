// Where things are in the window, since the bench stays in view while the strips scroll under it.
import test_tabs { BrowserTab, css }
import ./player { SilentSpeaker, open_at_word, snip, tile }
import ./voice/speaker { Speaker }

with test_tabs, Speaker = SilentSpeaker {}

// The Gold ends with the longest word and the longest denial.
fn open_window(size: (Int, Int), round: Size) -> BrowserTab {
  tab = open_at_word(:gold, round)
  tab.resize(size.0, size.1)
  tab.click("Turn the sound off")
  tab
}

// Whether all of it is in the window, and none of it is behind the bench.
fn can_be_seen(tab: BrowserTab, target: Str, window_height: Int) -> Bool {
  box = tab.bounding_box(target)
  0.0 <= box.y <= F64(window_height) - box.height
    and not box.overlaps(tab.bounding_box(css(".bench")))
}

test "a hint shows its run in half of a laptop's screen, and on a phone that's on its side" {
  size = each((920, 700), (740, 360))
  tab = open_window(size, 7)
  for (first, last) in [(2, 4), (33, 34), (10, 14)] { snip(tab, 8, first, last) }
  tab.focus(tile(0, 0))
  tab.press("h")
  expect can_be_seen(tab, tile(8, 2), size.1)
}

test "the keyboard's place on a strip isn't hidden behind the bench" {
  tab = open_window((920, 700), 7)
  for (first, last) in [(2, 4), (33, 34), (10, 14)] { snip(tab, 8, first, last) }
  tab.focus(tile(0, 0))
  for _ in 0..12 { tab.press("shift+tab") }
  expect tab.is_focused(tile(6, 0)) and can_be_seen(tab, tile(6, 0), 700)
}
