import test_tabs { BrowserTab, css }
import ../player { SilentSpeaker, ask, choose_case, make_words, marked, snip, spliced, tile }
import ../saves { at_word, closed, open_game }
import ../voice/speaker { Speaker }

with test_tabs, Speaker = SilentSpeaker {}

fn wanted(at: Int) -> Text { css("#wanted-{at}") }
fn tally(tab: BrowserTab) -> Text { tab.texts(css(".tally")).join("") }

// The exhibit of each tile that's ringed.
fn rings(tab: BrowserTab) -> Text {
  var letters = ""
  for letter in "ABCDEFGHIJ".chars {
    letters.add("{letter}".repeat(tab.count(css("[aria-label^='Exhibit {letter}'] .ringed"))))
  }

  letters
}

test "choosing a wanted sound rings each tile that has it, and choosing it again clears that" {
  tab = open_game(closed(:gold))
  ask(tab, "cookie")
  tab.click(wanted(0))
  expect (rings(tab), tally(tab)) == ("CDGHI", "k is on 5 tiles, in C, D, G, H, I.")
  expect tab.texts(css(".ringed")) == List.filled(5, "k")
  expect tab.texts(css(".wanted [aria-pressed=true] b")) == ["k", "k"]
  tab.click(wanted(1))
  expect (rings(tab), tally(tab)) == ("I", "uu is on 1 tile, in I.")
  tab.click(wanted(1))
  expect (rings(tab), tally(tab)) == ("", "Choose a sound to find it.")
}

test "for a word, only the strips on offer count" {
  tab = if each(true, false) {
    open_game(at_word(:talking, 0))
  } else {
    open_game(closed(:talking))
  }

  if tab.is_visible("Splice Meet again, at par") { tab.click("Splice Meet again, at par") }
  tab.click(wanted(2))
  expect (rings(tab), tally(tab)) == ("AABB", "t is on 4 tiles, in A, B.")
}

test "the rings outlast cuts, and go when the request changes" {
  set_time_limit(120s)
  tab = open_game(closed(:gold))
  ask(tab, "cookie")
  tab.click(wanted(0))
  snip(tab, 0, 0, 0)
  ask(tab, "Zelda")
  expect rings(tab) == "CDGHI"
  match each("ask", "drop", "word", "case") {
    "ask" => {
      ask(tab, "cat")
      tab.click("Replace it")
    }
    "drop" => {
      tab.click("Drop the request")
      tab.click("Drop it")
    }
    "word" => tab.click("Splice Captain again, at par")
    else => choose_case(tab, :talking)
  }

  expect rings(tab) == ""
}

test "the rings go with the word that's been made" {
  tab = open_game(at_word(:talking, 0))
  tab.click(wanted(2))
  make_words(tab, :talking, 1)
  expect rings(tab) == ""
}

test "the keyboard stops once on the wanted sounds, and the arrows move along them" {
  tab = open_game(closed(:gold))
  ask(tab, "cookie")
  for key in ["tab", "end", "left", "enter"] { tab.press(key) }
  expect tab.is_focused(wanted(2)) and rings(tab) == "CDGHI"
  tab.press("tab")
  expect tab.is_focused("Drop the request")
}

test "a sound can be looked for in the middle of a cut, and the strips stay still" {
  set_time_limit(120s)
  tab = open_game(closed(:gold))
  tab.resize(each(305, 1280), 900)
  ask(tab, "a hen")
  tab.click(tile(9, 0))
  strips = tab.bounding_box(css(".strips"))
  tab.click(wanted(0))
  expect not tab.overflows_horizontally(css(".tally"))
  expect (marked(tab), tab.bounding_box(css(".strips"))) == ("dh", strips)
  tab.click(tile(9, 1))
  expect spliced(tab) == "dh e"
}
