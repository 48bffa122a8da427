import test_tabs { css }
import ./player { SilentSpeaker, open_at_word, request, snip, spliced }
import ./rules/docket { Charge }
import ./voice/speaker { Speaker }

with test_tabs, Speaker = SilentSpeaker {}

test "a look at another case or word, or a reload, keeps an unfinished splice" {
  tab = open_at_word(:talking, 2)
  snip(tab, 2, 10, 11)
  snip(tab, 3, 5, 5)
  match each("case", "word", "reload") {
    "case" => {
      tab.press_in(css("[role=tab]", showing: "The Talking"), "right")
      tab.press("left")
    }
    "word" => {
      tab.click("Splice Meet again, at par")
      tab.click("Go to word 3")
    }
    else => tab.reload()
  }

  expect spliced(tab) == "p ah l"
}

test "choosing an old word that's already open keeps its bench and its hints" {
  tab = open_at_word(:talking, 2)
  tab.click("Splice Meet again, at par")
  snip(tab, 1, 9, 10)
  tab.click("Hint")
  tab.click("Splice Meet again, at par")
  expect (spliced(tab), tab.count(css(".hinted"))) == ("m ee", 2)
}

test "a splice that's off the record outlasts a visit to the next case" {
  tab = open_at_word(:talking, 8)
  snip(tab, 0, 3, 5)
  tab.click("Squawk it")
  tab.click("Next case")
  tab.click(css("[role=tab]", showing: "The Talking"))
  expect spliced(tab) == "n ah t"
}

type Position = Int where 0 <= it <= 2

type Errand =
  | take_back
  | clear
  | squawk
  | hint
  | move_on
  | reload
  | restart
  | open_word(Position)
  | open_case(Charge)

// A sound to cut from exhibit A, where no word can be made of the first three, and what's done
// next.
type Turns = List<(Position, Errand)> where 4 <= it.size <= 10

test "each word's bench is as the player left it, wherever they've been since" (turns: Turns) {
  set_time_limit(120s)
  tab = open_at_word(:talking, 2)
  tab.click("Turn the sound off")
  var open = Charge.talking, left = Map<(Charge, Text), List<Text>>()
  for (at, errand) in turns {
    bench = (open, request(tab))
    snip(tab, 0, at, at)
    left.get_or_insert(bench, []).push(open.case().denials[0].sounds[at].name)
    match errand {
      :take_back => {
        tab.press("backspace")
        _ = left.get_or_insert(bench, []).pop()
      }
      :clear => {
        tab.click("Clear")
        left[bench] = []
      }
      :squawk => tab.press("s")
      :hint => tab.press("h")
      :move_on => tab.press("n")
      :reload => tab.reload()
      :restart => if tab.is_enabled("Start this case again") {
        tab.click("Start this case again")
        tab.click("Erase the tapes")
        left.retain((other, _) => other.0 != open)
      }
      :open_word(position) => {
        entry = css(".record li:nth-child({position + 1}) button")
        if tab.count(entry) == 1 { tab.click(entry) }
      }
      :open_case(chosen) => {
        tab.click(css("[role=tab]", showing: chosen.title))
        open = chosen
      }
    }

    expect spliced(tab) == (left.get((open, request(tab))) else []).join(" ")
  }
}
