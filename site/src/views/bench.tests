// A bench that has more pieces than it can show at once.
import json
import test_tabs { BrowserTab, css, open_blank_tab }
import ../player { SilentSpeaker, pieces_and_par, save_words, snip, spliced }
import ../rules/fixtures { cut_of }
import ../rules/splice { Cut }
import ../voice/speaker { Speaker }

with test_tabs, Speaker = SilentSpeaker {}

// Opens one of The Gold's benches, with these pieces left on it.
fn open_bench(size: (Int, Int), round: Size, cuts: List<Cut>) -> BrowserTab {
  tab = open_blank_tab()
  tab.resize(size.0, size.1)
  save_words(tab, :gold, round)
  tab.store(:local, "drafts", json.fill(`{"benches": {"gold": [[?, ?]]}}`, round, cuts))
  tab.store(:local, "muted", "true")
  tab.visit("/")
  tab
}

// These count from 1.
fn piece(number: Int) -> Text { css(".block li:nth-child({number})") }
fn remove_button(number: Int) -> Text { css(".block li:nth-child({number}) .remove") }

// Whether the target is wholly inside the block that the pieces scroll in, and inside the bench.
// A browser scrolls by whole pixels, so less than one may be cut off.
fn shows_whole(tab: BrowserTab, target: Str) -> Bool {
  box = tab.bounding_box(target)
  tab.bounding_boxes(css(".bench, .block")).all(frame => {
    frame.y - 1.0 < box.y < frame.y + frame.height - box.height + 1.0
      and frame.x <= box.x <= frame.x + frame.width - box.width
  })
}

test "each of ten pieces shows as it's cut on a phone, and the first can then be removed" {
  set_time_limit(120s)
  tab = open_bench((360, 740), 7, [])
  for index, at in [2, 3, 4, 33, 34, 9, 10, 11, 12, 13] {
    snip(tab, 8, at, at)
    expect shows_whole(tab, piece(index + 1))
  }

  expect spliced(tab) == "m a s uh ch oo s i t s"
  expect not shows_whole(tab, piece(1))
  tab.scroll_by(css(".block"), 0.0, -500.0)
  expect shows_whole(tab, piece(1))
  tab.click(remove_button(1))
  expect (spliced(tab), pieces_and_par(tab)[0]) == ("a s uh ch oo s i t s", "9")
}

test "the first and last of sixty pieces can be reached by scrolling, and by the keyboard" {
  set_time_limit(240s)
  tab = open_bench(each((360, 740), (1280, 800)), 7, List.filled(60, cut_of(8, 2, 3)))
  for (number, distance) in [(60, 5000.0), (1, -5000.0)] {
    tab.scroll_by(css(".block"), 0.0, distance)
    expect shows_whole(tab, piece(number))
  }

  tab.press_in("Hint", "shift+tab")
  expect tab.is_focused(remove_button(60)) and shows_whole(tab, piece(60))
  for _ in 0..2 * 59 { tab.press("shift+tab") }
  expect tab.is_focused(remove_button(1)) and shows_whole(tab, piece(1))
}
