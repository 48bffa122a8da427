import random
import test_tabs { BrowserTab, css, open_tab }
import ./player {
  SilentSpeaker, case_tab, marked, pieces, pieces_and_par, snip, spliced, status, tile,
}
import ./rules/docket { Charge }
import ./voice/speaker { Speaker }

with test_tabs, Speaker = SilentSpeaker {}

test "a run is cut by clicking its ends, in either order" {
  tab = open_tab("/")
  expect tab.texts(css(".wanted b")) == ["m", "ee", "t"]
  snip(tab, 1, 10, 9)
  expect tab.texts(css(".matched b")) == ["m", "ee"]
  snip(tab, 0, 1, 1)
  expect spliced(tab) == "m ee k"
  expect tab.texts(css(".matched b")) == ["m", "ee"]
  snip(tab, 0, 5, 7)
  expect spliced(tab) == "m ee k t t aw"
  expect pieces_and_par(tab) == ["3", "2"]
}

test "a click on another strip starts the cut again" {
  tab = open_tab("/")
  tab.click(tile(0, 1))
  tab.click(tile(1, 4))
  expect (marked(tab), spliced(tab)) == ("d", "")
}

test "a drag cuts what it marked, wherever it's let go" {
  tab = open_tab("/")
  tab.point_at(tile(0, 3), 10, 10)
  tab.pointer_down()
  tab.point_at(tile(0, 5), 10, 10)
  expect marked(tab) == "n ah t"
  tab.point_at(each(tile(0, 5), tile(1, 0), css("h1")), 12, 12)
  tab.pointer_up()
  expect (marked(tab), spliced(tab)) == ("", "n ah t")
}

test "a drag can go leftward" {
  tab = open_tab("/")
  tab.point_at(tile(0, 5), 10, 10)
  tab.pointer_down()
  tab.point_at(tile(0, 3), 10, 10)
  tab.pointer_up()
  expect (marked(tab), spliced(tab)) == ("", "n ah t")
}

test "a drag that comes back to its start cuts one sound, once" {
  tab = open_tab("/")
  tab.point_at(tile(0, 3), 10, 10)
  tab.pointer_down()
  tab.point_at(tile(0, 4), 10, 10)
  tab.point_at(tile(0, 3), 10, 10)
  tab.pointer_up()
  expect (marked(tab), spliced(tab)) == ("", "n")
}

// Presses the mouse at a point of one element, and lets go on a tile. Like a hand, it moves a
// little before it leaves, which is when a browser decides what the drag is for.
fn drag_from(tab: BrowserTab, start: Str, x: F64, y: F64, end: Str) {
  tab.point_at(start, x, y)
  tab.pointer_down()
  tab.point_at(start, x + 6.0, y)
  tab.point_at(end, 10, 10)
  tab.pointer_up()
}

test "a drag cuts its run after a near miss, Ctrl+A or a drag from the bench's heading" {
  set_time_limit(120s)
  tab = open_tab("/")
  tab.resize(1280, 800)
  (k, ah, strips) = (tile(0, 1), tile(0, 4), css(".strips"))
  match each("miss", "all", "heading") {
    "miss" => {
      (box, frame) = (tab.bounding_box(k), tab.bounding_box(strips))
      drag_from(tab, strips, box.x + box.width / 2.0 - frame.x, box.y - 10.0 - frame.y, ah)
    }
    "all" => tab.press("ctrl+a")
    else => drag_from(tab, css(".bench h2"), 2, 10, ah)
  }

  expect spliced(tab) == ""
  drag_from(tab, k, 10, 10, ah)
  expect (spliced(tab), tab.count(css(".piece"))) == ("k a n ah", 1)
}

type Fumble = click | double_click | drag | drag_to_a_sound | mark_a_sound | select_all

test "whatever was pressed, dragged or selected before, a drag cuts just its run" {
  set_time_limit(120s)
  var dice = random.new(each(0..6))
  tab = open_tab("/")
  tab.resize(1280, 800)
  tab.click("Turn the sound off")
  strips = Charge.talking.case().strips(0)
  places = [
    "h1",
    ".total",
    ".bench h2",
    "#status",
    ".strips",
    ".strip:first-child .word:first-child .spelling",
    ".strip:last-child .word:last-child .spelling",
  ].map(selector => css(selector))

  for _ in 0..5 {
    for _ in 0..2 {
      (place, other) = (places[dice.below(places.size)], places[dice.below(places.size)])
      sound = tile(dice.below(2), dice.below(9))
      match Fumble.all[dice.below(Fumble.all.size)] {
        :click => tab.click(place)
        :double_click => tab.double_click(place)
        :drag => drag_from(tab, place, 60, 5, other)
        :drag_to_a_sound => drag_from(tab, place, 60, 5, sound)
        :mark_a_sound => tab.click(sound)
        :select_all => tab.press("ctrl+a")
      }
    }

    strip = dice.below(2)
    sounds = strips[strip].sounds
    first = dice.below(sounds.size)
    last = (first + 1 + dice.below(sounds.size - 1)) % sounds.size
    before = pieces(tab)
    drag_from(tab, tile(strip, first), 10, 10, tile(strip, last))
    run = sounds[min(first, last)..max(first, last) + 1].map(sound => sound.name).join("")
    expect pieces(tab) == before + [run]
    expect marked(tab) == ""
    tab.press("backspace")
  }
}

test "pieces can be removed one at a time, or all at once" {
  tab = open_tab("/")
  snip(tab, 0, 0, 1)
  snip(tab, 1, 0, 1)
  tab.click("Remove eye-k")
  expect spliced(tab) == "n oh"
  tab.click(tile(0, 0))
  tab.click("Clear")
  expect (marked(tab), spliced(tab)) == ("", "")
}

test "pieces can be dragged into order" {
  tab = open_tab("/")
  snip(tab, 0, 5, 5)
  snip(tab, 1, 9, 10)
  tab.drag(css(".piece .tile", text: "t"), css(".piece .tile", text: "ee"))
  expect spliced(tab) == "m ee t"
}

test "adding or moving a piece withdraws the verdict" {
  tab = open_tab("/")
  snip(tab, 0, 5, 5)
  tab.click("Squawk it")
  snip(tab, 1, 9, 10)
  expect status(tab) == "Cut another piece, drag these into order, or hear what you have."
  tab.click("Squawk it")
  tab.drag(css(".piece .tile", text: "t"), css(".piece .tile", text: "ee"))
  expect status(tab) == "That looks incriminating. Squawk it!"
}

test "a drag that's interrupted cuts nothing" {
  tab = open_tab("/")
  tab.hover(tile(0, 3))
  tab.pointer_down()
  tab.hover(tile(0, 5))
  tab.fire_event(tile(0, 5), "pointercancel")
  tab.pointer_up()
  expect (marked(tab), spliced(tab)) == ("", "")
}

test "choosing the word or the case that's already open keeps the bench" {
  tab = open_tab("/")
  snip(tab, 1, 9, 10)
  tab.click(each("Go to word 1", case_tab(:talking)))
  expect spliced(tab) == "m ee"
}
