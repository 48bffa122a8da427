import test_tabs { BrowserTab, css, open_blank_tab }
import ./player { SilentSpeaker, marked, request, save_words, spliced, tile }
import ./voice/speaker { Speaker }

with test_tabs, Speaker = SilentSpeaker {}

// Opens the game at its longest word, which also has the most strips.
fn open_phone() -> BrowserTab {
  tab = open_blank_tab()
  tab.add_touch_screen()
  tab.resize(360, 740)
  save_words(tab, :gold, 7)
  tab.visit("/")
  tab
}

test "the longest word fits a phone, and leaves room for the strips" {
  tab = open_phone()
  expect request(tab) == "Massachusetts"
  expect not tab.overflows_horizontally(css("html"))
  expect tab.bounding_box(css(".bench")).height < 300.0
}

test "two taps cut a run" {
  tab = open_phone()
  tab.tap(tile(8, 2))
  tab.tap(tile(8, 4))
  expect spliced(tab) == "m a s"
}

test "a finger that scrolls cuts nothing" {
  tab = open_phone()
  tab.finger_down(tile(8, 2), 10, 10)
  tab.finger_move(tile(8, 4), 10, -150)
  tab.finger_up()
  expect (marked(tab), spliced(tab)) == ("", "")
}

test "scrolling between the two taps keeps the first" {
  tab = open_phone()
  tab.tap(tile(8, 2))
  tab.finger_down(tile(8, 5), 10, 10)
  tab.finger_move(tile(8, 5), 10, -100)
  tab.finger_up()
  expect marked(tab) == "m"
}
