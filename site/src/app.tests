import test_tabs { css, open_tab, wait }
import ./player {
  SilentSpeaker, heading, make_statement, make_words, pieces_and_par, snip, spliced, status,
}
import ./rules/docket { Charge }
import ./saves { at_word, closed, open_game }

with test_tabs, Speaker = SilentSpeaker {}

test "the first two denials are shown as strips of sounds" {
  tab = open_tab("/")
  expect tab.texts(css(".strip .spelling")).join(" ") == "Nobody taught me. I cannot talk."
  expect tab.texts(css(".strip .tile")).join(" ")
    == "n oh b ah d ee t aw t m ee eye k a n ah t t aw k"
}

test "a correct splice earns a longer denial, and the next word" {
  set_time_limit(120s)
  tab = open_tab("/")
  expect heading(tab) == "Meet"
  expect tab.is_disabled("Squawk it")
  snip(tab, 1, 9, 9)
  snip(tab, 1, 5, 6)
  expect status(tab) == "That looks incriminating. Squawk it!"
  expect not tab.is_visible("Next word")
  tab.double_click("Squawk it")
  expect status(tab) == "On the record, in 2 pieces! That's par: it can't be done in fewer."
  expect tab.texts(css(".bubble .tile")) == ["m", "ee", "t"]
  wait(5s)
  expect tab.texts(css(".bubble")) == ["That was the teapot."]

  tab.click("Next word")
  expect (heading(tab), spliced(tab)) == ("naughty", "")
  expect tab.is_visible("Word 2 of 8. Make it say")
  expect pieces_and_par(tab) == ["0", "3"]
  expect tab.texts(css(".spelling")).join(" ")
    == "That was the teapot. Nobody taught me. I cannot talk."
}

test "the first word is made as README.md shows" {
  tab = open_tab("/")
  snip(tab, 1, 9, 10)
  snip(tab, 0, 5, 5)
  expect (heading(tab), spliced(tab), pieces_and_par(tab)) == ("Meet", "m ee t", ["2", "2"])
  tab.click("Squawk it")
  expect status(tab) == "On the record, in 2 pieces! That's par: it can't be done in fewer."
  expect tab.texts(css(".made")) == ["Meet★"]
}

test "a splice that's over par still counts" {
  tab = open_tab("/")
  for at in [9, 10, 8] { snip(tab, 1, at, at) }
  tab.click("Squawk it")
  expect status(tab) == "On the record, in 3 pieces! It can be done in 2."
  tab.click("Clear")
  expect tab.is_visible("Next word")
}

test "a wrong splice is explained, until it's changed" {
  set_time_limit(120s)
  tab = open_tab("/")
  snip(tab, 1, 9, 10)
  snip(tab, 0, 5, 5)
  snip(tab, 0, 1, 1)
  tab.click("Squawk it")
  expect status(tab) == "Objection! The court heard m-ee-t-k. It should stop before k."
  expect not tab.is_visible("Next word")
  tab.click("Remove k")
  expect status(tab) == "That looks incriminating. Squawk it!"
}

test "the last word closes the case, and then anything can be spliced" {
  set_time_limit(120s)
  tab = open_tab("/")
  make_words(tab, :talking, 8)
  expect heading(tab) == "“Meet naughty Polly, speaking fluent English since breakfast.”"
  expect tab.texts(css(".bubble .tile")) == ["m", "ee", "t"]
  expect tab.count(css(".strip")) == 10
  snip(tab, 0, 3, 5)
  tab.click("Squawk it")
  expect status(tab) == "The court heard “KNOT” or “NOT”."
  expect tab.texts(css(".stamp")) == ["Guilty ★"]
  tab.click("Next case")
  expect heading(tab) == "Stole"
}

test "hints show the way to par, one piece at a time" {
  tab = open_tab("/")
  tab.click("Hint")
  expect status(tab) == "For par, cut m-ee from exhibit B, then…"
  expect tab.texts(css(".hinted")) == ["m", "ee"]
  tab.click("Hint")
  expect status(tab) == "For par, cut m-ee from exhibit B, then t from exhibit A."
  expect tab.texts(css(".hinted")) == ["m", "ee", "t"]
  expect tab.is_disabled("Hint")
  make_words(tab, :talking, 1)
  expect tab.count(css(".hinted")) == 0
}

test "a hint stays up while the splice is over par" {
  tab = open_tab("/")
  for at in [9, 10, 8] { snip(tab, 1, at, at) }
  tab.click("Hint")
  expect status(tab) == "For par, cut m-ee from exhibit B, then…"
}

test "a later word has its own hints" {
  tab = open_game(at_word(:talking, 2))
  for _ in 0..3 { tab.press("h") }
  expect status(tab) == "For par, cut p-ah from exhibit C, then l-ee from exhibit D."
}

test "the help lists every sound with an example" {
  tab = open_tab("/")
  expect tab.texts(css(".wanted .example")) == ["map", "see", "top"]
  expect tab.texts(css(".wanted u")) == ["m", "ee", "t"]
  tab.click("How to play")
  expect tab.count(css(".sounds u")) == 39
  tab.click("Close")
  expect tab.count(css(".sounds u")) == 0
}

test "every case can be won at par" {
  set_time_limit(480s)
  tab = open_tab("/")
  for (charge, total) in [(Charge.talking, 16), (Charge.crackers, 17), (Charge.gold, 18)] {
    if charge != :talking { tab.click("Next case") }
    make_words(tab, charge, 8)
    expect tab.texts(css(".total")) == ["{total} pieces, par {total}"]
  }

  expect not tab.is_visible("Next case")
}

test "a case that's over par gets no star, and a double click doesn't skip its ending" {
  set_time_limit(480s)
  tab = open_tab("/")
  make_words(tab, :talking, 7)
  for (first, last) in [(18, 20), (11, 12), (5, 5), (6, 7)] { snip(tab, 8, first, last) }
  tab.click("Squawk it")
  tab.double_click("Close the case")
  expect tab.texts(css(".stamp")) == ["Guilty"]
}

test "no sequence of clicks and keys breaks the page" {
  set_time_limit(480s)
  tab = open_tab("/")
  make_words(tab, :talking, each(0, 7))
  tab.run_random_steps(150)
  expect tab.count(css(".bench")) == 1
}

test "no sequence of clicks and keys breaks a cross-examination" {
  set_time_limit(480s)
  tab = open_game(closed(:gold))
  make_statement(tab, :gold, each("ten", "good night"))
  tab.run_random_steps(150)
  expect tab.count(css(".bench")) == 1
}
