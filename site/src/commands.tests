import test_tabs { css, open_tab }
import ./player { SilentSpeaker, heading, marked, snip, spliced, status, tile }
import ./voice/speaker { Speaker }

with test_tabs, Speaker = SilentSpeaker {}

test "a word can be made with the keyboard alone" {
  tab = open_tab("/")
  tab.focus("Play exhibit B")
  for key in ["tab", "end", "enter", "left"] { tab.press(key) }
  expect marked(tab) == "m ee"
  for key in ["enter", "left", "space", "space", "s", "n"] { tab.press(key) }
  expect heading(tab) == "naughty"
}

test "the arrows stop at each end of a strip and of the wanted sounds, and leave Ctrl alone" {
  tab = open_tab("/")
  (row, last) = each(("#sound-0", 8), ("#wanted", 2))
  tab.focus(css("{row}-0"))
  for (key, at) in [("left", 0), ("ctrl+right", 0), ("right", 1), ("end", last), ("right", last)] {
    tab.press(key)
    expect tab.is_focused(css("{row}-{at}"))
  }
}

test "keys do nothing that the buttons wouldn't" {
  tab = open_tab("/")
  before = status(tab)
  for key in ["s", "n", "backspace"] { tab.press(key) }
  expect (heading(tab), status(tab)) == ("Meet", before)
  expect Speaker.play.calls.is_empty()
}

test "Backspace removes the last piece" {
  tab = open_tab("/")
  snip(tab, 0, 0, 1)
  snip(tab, 1, 0, 1)
  tab.press("backspace")
  expect spliced(tab) == "eye k"
}

test "Escape abandons a drag" {
  tab = open_tab("/")
  tab.hover(tile(0, 3))
  tab.pointer_down()
  tab.hover(tile(0, 5))
  expect marked(tab) == "n ah t"
  tab.press("escape")
  tab.hover(tile(0, 6))
  tab.pointer_up()
  expect (marked(tab), spliced(tab)) == ("", "")
}
