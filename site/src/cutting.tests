import test_tabs { css, open_tab }
import ./player { SilentSpeaker, marked, pieces_and_par, snip, spliced, status, tile }
import ./voice/speaker { Speaker }

with test_tabs, Speaker = SilentSpeaker {}

test "a run is cut by clicking its ends, in either order" {
  tab = open_tab("/")
  expect tab.texts(css(".wanted b")) == ["m", "ee", "t"]
  snip(tab, 1, 10, 9)
  expect tab.texts(css(".matched b")) == ["m", "ee"]
  snip(tab, 0, 1, 1)
  expect spliced(tab) == "m ee k"
  expect tab.texts(css(".matched b")) == ["m", "ee"]
  snip(tab, 0, 5, 7)
  expect spliced(tab) == "m ee k t t aw"
  expect pieces_and_par(tab) == ["3", "2"]
}

test "a click on another strip starts the cut again" {
  tab = open_tab("/")
  tab.click(tile(0, 1))
  tab.click(tile(1, 4))
  expect (marked(tab), spliced(tab)) == ("d", "")
}

test "a drag cuts what it marked, wherever it's let go" {
  tab = open_tab("/")
  tab.point_at(tile(0, 3), 10, 10)
  tab.pointer_down()
  tab.point_at(tile(0, 5), 10, 10)
  expect marked(tab) == "n ah t"
  tab.point_at(each(tile(0, 5), tile(1, 0), css("h1")), 12, 12)
  tab.pointer_up()
  expect (marked(tab), spliced(tab)) == ("", "n ah t")
}

test "a drag can go leftward" {
  tab = open_tab("/")
  tab.point_at(tile(0, 5), 10, 10)
  tab.pointer_down()
  tab.point_at(tile(0, 3), 10, 10)
  tab.pointer_up()
  expect (marked(tab), spliced(tab)) == ("", "n ah t")
}

test "a drag that comes back to its start cuts one sound, once" {
  tab = open_tab("/")
  tab.point_at(tile(0, 3), 10, 10)
  tab.pointer_down()
  tab.point_at(tile(0, 4), 10, 10)
  tab.point_at(tile(0, 3), 10, 10)
  tab.pointer_up()
  expect (marked(tab), spliced(tab)) == ("", "n")
}

test "pieces can be removed one at a time, or all at once" {
  tab = open_tab("/")
  snip(tab, 0, 0, 1)
  snip(tab, 1, 0, 1)
  tab.click("Remove eye-k")
  expect spliced(tab) == "n oh"
  tab.click(tile(0, 0))
  tab.click("Clear")
  expect (marked(tab), spliced(tab)) == ("", "")
}

test "pieces can be dragged into order" {
  tab = open_tab("/")
  snip(tab, 0, 5, 5)
  snip(tab, 1, 9, 10)
  tab.drag(css(".piece .tile", text: "t"), css(".piece .tile", text: "ee"))
  expect spliced(tab) == "m ee t"
}

test "adding or moving a piece withdraws the verdict" {
  tab = open_tab("/")
  snip(tab, 0, 5, 5)
  tab.click("Squawk it")
  snip(tab, 1, 9, 10)
  expect status(tab) == "Cut another piece, drag these into order, or hear what you have."
  tab.click("Squawk it")
  tab.drag(css(".piece .tile", text: "t"), css(".piece .tile", text: "ee"))
  expect status(tab) == "That looks incriminating. Squawk it!"
}

test "a drag that's interrupted cuts nothing" {
  tab = open_tab("/")
  tab.hover(tile(0, 3))
  tab.pointer_down()
  tab.hover(tile(0, 5))
  tab.fire_event(tile(0, 5), "pointercancel")
  tab.pointer_up()
  expect (marked(tab), spliced(tab)) == ("", "")
}

test "choosing the word or the case that's already open keeps the bench" {
  tab = open_tab("/")
  snip(tab, 1, 9, 10)
  tab.click(each("Go to word 1", css("[role=tab]", showing: "The Talking")))
  expect spliced(tab) == "m ee"
}
