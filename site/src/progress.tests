// Ordinary saving, in one tab or several. Damaged saves are in damage.tests.
import test_tabs { css, open_tab }
import ./player {
  SilentSpeaker, ask, choose_case, heading, make_statement, make_words, restart_open_case, snip,
  snip_all, spliced, tallies, transcript,
}
import ./rules/docket { Charge }
import ./rules/fixtures { asked }
import ./saves { at_word, closed, filed, first_edition_save, open_game }
import ./voice/speaker { Speaker }

with test_tabs, Speaker = SilentSpeaker {}

test "each case keeps its own place, even after a reload" {
  tab = open_tab("/")
  make_words(tab, :talking, 2)
  snip(tab, 3, 0, 15)
  choose_case(tab, :gold)
  expect (heading(tab), spliced(tab)) == ("Ahoy", "")
  expect tab.texts(css(".bubble")) == ["Boats annoy me."]
  make_words(tab, :gold, 1)
  tab.reload()
  expect heading(tab) == "Captain"
  expect tallies(tab) == ["2/8", "0/8", "1/8"]
  choose_case(tab, :talking)
  expect heading(tab) == "Polly"
}

test "two tabs don't erase each other's words" {
  set_time_limit(120s)
  (first, second) = (open_tab("/"), open_tab("/"))
  make_words(first, :talking, 2)
  make_words(second, :talking, 1)
  choose_case(second, :crackers)
  make_words(second, :crackers, 1)
  expect tallies(first) == ["2/8", "1/8", "0/8"]
  expect heading(first) == "Polly"
}

test "starting again asks first, and then reaches every tab" {
  first = open_tab("/")
  make_words(first, :talking, 1)
  second = open_tab("/")
  snip(second, 2, 0, 3)
  first.click("Start this case again")
  first.click("Cancel")
  expect heading(first) == "naughty"
  restart_open_case(first)
  expect (heading(first), heading(second), spliced(second)) == ("Meet", "Meet", "")
}

test "starting one case again leaves the others' words" {
  tab = open_tab("/")
  for charge in Charge.all {
    choose_case(tab, charge)
    make_words(tab, charge, 1)
  }

  choose_case(tab, :crackers)
  tab.click("Start this case again")
  expect tab.has_text(css("dialog"), "Your splices for The Crackers will be erased.")
  tab.click("Erase the tapes")
  expect tallies(tab) == ["1/8", "0/8", "1/8"]
  tab.reload()
  expect tallies(tab) == ["1/8", "0/8", "1/8"]
  expect heading(tab) == "Stole"
}

test "a game that the first edition saved still has every word" {
  tab = open_game(first_edition_save)
  expect tallies(tab) == ["8/8", "8/8", "8/8"]
  expect heading(tab) == "“Stole eleven crackers, plus Grandma's ice-cream. Absolutely delicious.”"
}

test "the game can be played when nothing can be saved" {
  tab = open_tab("/")
  tab.set_storage_full(true)
  make_words(tab, :talking, 2)
  expect heading(tab) == "Polly"
}

test "when storage is full, a word brings a notice, and a piece doesn't" {
  failure = "Your changes couldn't be saved on this device."
  tab = open_game(at_word(:gold, 0))
  tab.set_storage_full(true)
  snip(tab, 0, 3, 4)
  snip(tab, 1, 6, 6)
  expect spliced(tab) == "uh h oy" and not tab.is_visible(failure)
  tab.click("Squawk it")
  expect tallies(tab) == ["0/8", "0/8", "1/8"] and tab.is_visible(failure)
}

test "a success that another tab has erased is no longer announced" {
  (first, second) = (open_tab("/"), open_tab("/"))
  snip(first, 1, 9, 10)
  snip(first, 0, 5, 5)
  first.click("Squawk it")
  expect first.count(css(".accepted")) == 1
  restart_open_case(second)
  expect first.count(css(".accepted")) == 0
}

test "a tab that slept through a restart catches up when its splice is played" {
  tab = open_tab("/")
  make_words(tab, :talking, 1)
  for (first, last) in [(0, 0), (7, 8), (10, 10)] { snip(tab, 1, first, last) }
  tab.store(:local, "progress", `{"splices":{"talking":[]}}`, is_heard: false)
  tab.click("Squawk it")
  expect (heading(tab), spliced(tab)) == ("Meet", "")
  expect tab.count(css(".rejected")) == 0
}

test "two tabs don't lose each other's statements, even if one hasn't heard of them" {
  first = open_game(closed(:gold))
  second = open_tab("/")
  ask(first, "ten")
  ask(second, "guilty")
  snip_all(first, asked(:gold, "ten").solution)
  snip_all(second, asked(:gold, "guilty").solution)
  first.click("Squawk it")
  expect transcript(second) == ["ten★"]
  unheard = `{"statements":{"gold":[` + "{filed(:gold, "ten")},{filed(:gold, "no")}" + "]}}"
  second.store(:local, "transcripts", unheard, is_heard: false)
  second.click("Squawk it")
  for tab in [first, second] { expect transcript(tab) == ["guilty★", "no★", "ten★"] }
}

test "a tab that's being cross-examined follows a restart, and saves nothing, even if it slept" {
  tab = open_game(closed(:gold))
  ask(tab, "ten")
  snip_all(tab, asked(:gold, "ten").solution)
  deed = each("hear", "squawk", "cut", "ask")
  if deed == "hear" {
    tab.click("Squawk it")
    restart_open_case(open_tab("/"))
  } else {
    tab.store(:local, "progress", `{"last_opened":"gold"}`, is_heard: false)
    tab.store(:local, "drafts", none, is_heard: false)
  }

  if deed == "squawk" { tab.click("Squawk it") }
  if deed == "cut" { snip(tab, 9, 0, 0) }
  if deed == "ask" { ask(tab, "guilty") }
  expect (heading(tab), spliced(tab), tab.count(css(".accepted, .rejected"))) == ("Ahoy", "", 0)
  tab.store(:local, "progress", closed(:gold))
  tab.reload()
  expect tab.is_visible("No statements yet.") and tab.count(css(".wanted")) == 0
}

test "the parrot can be cross-examined when nothing can be saved" {
  set_time_limit(120s)
  tab = open_game(at_word(:gold, 7))
  tab.set_storage_full(true)
  snip_all(tab, Charge.gold.case().solutions[7])
  tab.click("Squawk it")
  tab.click("Close the case")
  for typed in ["ten", "no"] { make_statement(tab, :gold, typed) }
  expect transcript(tab) == ["no★", "ten★"]
}
