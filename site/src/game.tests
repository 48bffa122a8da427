import random
import test_tabs { css, open_tab }
import ./player {
  SilentSpeaker, case_tab, choose_case, heading, make_words, restart_open_case, snip, spliced,
}
import ./rules/docket { Charge }
import ./saves { at_word, open_game }
import ./voice/speaker { Speaker }

with test_tabs, Speaker = SilentSpeaker {}

test "a look at another case or word, or a reload, keeps an unfinished splice" {
  tab = open_game(at_word(:talking, 2))
  snip(tab, 2, 10, 11)
  snip(tab, 3, 5, 5)
  match each("case", "word", "reload") {
    "case" => {
      tab.press_in(case_tab(:talking), "right")
      tab.press("left")
    }
    "word" => {
      tab.click("Splice Meet again, at par")
      tab.click("Go to word 3")
    }
    else => tab.reload()
  }

  expect spliced(tab) == "p ah l"
}

test "choosing an old word that's already open keeps its bench and its hints" {
  tab = open_game(at_word(:talking, 2))
  tab.click("Splice Meet again, at par")
  snip(tab, 1, 9, 10)
  tab.click("Hint")
  tab.click("Splice Meet again, at par")
  expect (spliced(tab), tab.count(css(".hinted"))) == ("m ee", 2)
}

test "a splice that's off the record outlasts a visit to the next case" {
  tab = open_game(at_word(:talking, 8))
  snip(tab, 0, 3, 5)
  tab.click("Squawk it")
  tab.click("Next case")
  choose_case(tab, :talking)
  expect spliced(tab) == "n ah t"
}

test "a splice comes back in the order that it was left in" {
  tab = open_game(at_word(:talking, 0))
  snip(tab, 0, 5, 5)
  snip(tab, 1, 9, 10)
  tab.focus("Move t")
  for key in ["space", "right", "space"] { tab.press(key) }
  tab.reload()
  expect spliced(tab) == "m ee t"
}

test "a word that's been made is tried again from an empty bench" {
  tab = open_game(at_word(:talking, 0))
  snip(tab, 1, 9, 10)
  snip(tab, 0, 5, 5)
  tab.click("Squawk it")
  if each(false, true) { tab.click("Next word") }
  tab.click("Splice Meet again, at par")
  expect (heading(tab), spliced(tab)) == ("Meet", "")
}

test "starting a case again clears all of its benches, and no others" {
  tab = open_game(at_word(:talking, 1))
  snip(tab, 0, 0, 1)
  choose_case(tab, :gold)
  snip(tab, 0, 0, 2)
  choose_case(tab, :talking)
  restart_open_case(tab)
  make_words(tab, :talking, 1)
  expect (heading(tab), spliced(tab)) == ("naughty", "")
  choose_case(tab, :gold)
  expect spliced(tab) == "eye a m"
}

test "a saved piece that isn't on the strips is left off the bench" {
  stored = `[{"strip":2,"from":0,"to":1},{"strip":1,"from":9,"to":11},{"strip":0,"from":8,"to":10}]`
  tab = open_game(at_word(:talking, 0), drafts: `{"benches":{"talking":[[0,` + stored + "]]}}")
  expect (spliced(tab), tab.count(css(".piece"))) == ("m ee", 1)
}

test "two tabs that take turns at different words keep both benches" {
  first = open_game(at_word(:talking, 1))
  second = open_tab("/")
  second.click("Splice Meet again, at par")
  for at in 0..2 {
    snip(first, 0, at, at)
    snip(second, 1, at, at)
  }

  second.reload()
  expect spliced(second) == "eye k"
  first.click("Splice Meet again, at par")
  expect spliced(first) == "n oh"
}

type Alteration = cut | cut_and_take_back | cut_and_clear
type Errand = squawk | hint | move_on | reload | restart | choose_word | choose_case

test "each word's bench is as the player left it, wherever they've been since" {
  set_time_limit(120s)
  var dice = random.new(each(0..10))
  tab = open_game(at_word(:talking, 2))
  tab.click("Turn the sound off")
  var open = Charge.talking, left = Map<(Charge, Text), List<Text>>()
  for _ in 0..12 {
    edit sounds = left.get_or_insert((open, heading(tab)), [])

    // No word can be made of exhibit A's first three sounds, so every splice stays unfinished.
    at = dice.below(3)
    snip(tab, 0, at, at)
    match Alteration.all[dice.below(Alteration.all.size)] {
      :cut => sounds.push(open.case().denials[0].sounds[at].name)
      :cut_and_take_back => tab.press("backspace")
      :cut_and_clear => {
        tab.click("Clear")
        sounds.clear()
      }
    }

    for _ in 0..2 {
      match Errand.all[dice.below(Errand.all.size)] {
        :squawk => tab.press("s")
        :hint => tab.press("h")
        :move_on => tab.press("n")
        :reload => tab.reload()
        :restart => if tab.is_enabled("Start this case again") {
          restart_open_case(tab)
          left.retain((other, _) => other.0 != open)
        }
        :choose_word => {
          entry = css(".record li:nth-child({1 + dice.below(3)}) button")
          if tab.count(entry) == 1 { tab.click(entry) }
        }
        :choose_case => {
          open = Charge.all[dice.below(2)]
          choose_case(tab, open)
        }
      }

      expect spliced(tab) == (left.get((open, heading(tab))) else []).join(" ")
    }
  }
}
