import test_tabs { css }
import ./player { SilentSpeaker, open_at_word, snip, spliced }
import ./voice/speaker { Speaker }

with test_tabs, Speaker = SilentSpeaker {}

test "a look at another case or word, or a reload, keeps an unfinished splice" {
  tab = open_at_word(:talking, 2)
  snip(tab, 2, 10, 11)
  snip(tab, 3, 5, 5)
  match each("case", "word", "reload") {
    "case" => {
      tab.press_in(css("[role=tab]", showing: "The Talking"), "right")
      tab.press("left")
    }
    "word" => {
      tab.click("Splice Meet again, at par")
      tab.click("Go to word 3")
    }
    else => tab.reload()
  }

  expect spliced(tab) == "p ah l"
}

test "choosing an old word that's already open keeps its bench and its hints" {
  tab = open_at_word(:talking, 2)
  tab.click("Splice Meet again, at par")
  snip(tab, 1, 9, 10)
  tab.click("Hint")
  tab.click("Splice Meet again, at par")
  expect (spliced(tab), tab.count(css(".hinted"))) == ("m ee", 2)
}

test "a splice that's off the record outlasts a visit to the next case" {
  tab = open_at_word(:talking, 8)
  snip(tab, 0, 3, 5)
  tab.click("Squawk it")
  tab.click("Next case")
  tab.click(css("[role=tab]", showing: "The Talking"))
  expect spliced(tab) == "n ah t"
}
