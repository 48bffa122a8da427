// Asking for a request, or dropping one, while there are pieces to lose.
import test_tabs { BrowserTab, css, open_blank_tab, wait }
import ./player {
  SilentSpeaker, ask, close_cases, make_statement, marked, open_closed, pieces_and_par, question,
  request, save_statements, snip_all, spliced, statement_field, tile,
}
import ./rules/dictionary
import ./rules/fixtures { asked }
import ./voice/speaker { Speaker }

with test_tabs, Speaker = SilentSpeaker {}

test "a stray tap on the court's button asks before it erases five pieces" {
  set_time_limit(120s)
  tab = open_blank_tab()
  tab.add_touch_screen()
  tab.resize(360, 740)
  close_cases(tab, :gold)
  save_statements(tab, [asked(:gold, "guilty")])
  tab.visit("/")
  ask(tab, "I am guilty guilty")
  for at in [0, 2] { tab.tap(tile(0, at)) }

  tab.tap("Confession and transcript")
  tab.tap("Reuse: guilty")
  wait(600ms)
  tab.tap("Let the court choose")
  expect question(tab) == "This will erase 5 pieces of “I AM GUILTY GUILTY”."
  tab.tap("Cancel")
  tab.reload()
  expect (request(tab), pieces_and_par(tab)[0]) == ("I am guilty guilty", "5")

  tab.tap("Let the court choose")
  tab.tap("Replace it")
  expect dictionary.words.has(request(tab)) and spliced(tab) == ""
}

// Opens The Gold with TEN in the transcript, and its one piece on the bench for "ten no".
fn open_ten_no() -> BrowserTab {
  tab = open_closed(:gold)
  save_statements(tab, [asked(:gold, "ten")])
  ask(tab, "ten no")
  tab.click("Reuse: ten")
  tab
}

const about_ten_no = "This will erase 1 piece of “TEN NO”."

test "Drop, Try again and Ask each ask first, and a no or Escape changes nothing" {
  set_time_limit(120s)
  tab = open_ten_no()
  tab.click("Hint")
  tab.click(tile(0, 0))
  saved = tab.stored(:local, "drafts")
  is_by_key = each(false, true)
  for way in ["Drop the request", "Try again: ten", "Ask"] {
    if way == "Ask" { ask(tab, "no") } else { tab.click(way) }
    expect question(tab) == about_ten_no
    if is_by_key { tab.press("escape") } else { tab.click("Cancel") }
    expect (question(tab), request(tab), spliced(tab)) == ("", "ten no", "t e n")
    expect (marked(tab), tab.count(css(".hinted"))) == ("eye", 3)
    expect tab.stored(:local, "drafts") == saved
  }

  expect tab.value(statement_field) == "no" and tab.is_focused(statement_field)
}

test "a yes goes on to an empty bench, or the free one" {
  set_time_limit(120s)
  tab = open_ten_no()
  (way, yes, wanted) = each(
    ("Drop the request", "Drop it", ""),
    ("Try again: ten", "Replace it", "t e n"),
    ("Ask", "Replace it", "n oh"),
  )

  if way == "Ask" { ask(tab, "no") } else { tab.click(way) }
  tab.click(yes)
  expect tab.value(statement_field) == "" and tab.is_focused(css(".bench"))
  for _ in 0..2 {
    expect (tab.texts(css(".wanted b")).join(" "), spliced(tab)) == (wanted, "")
    tab.reload()
  }
}

test "there's no question for the same sounds, a refused line, Clear or accepted pieces" {
  set_time_limit(120s)
  tab = open_ten_no()
  for typed in ["Ten no!", "zelda"] {
    ask(tab, typed)
    expect (question(tab), request(tab), spliced(tab)) == ("", "Ten no!", "t e n")
  }

  if each(true, false) {
    snip_all(tab, asked(:gold, "no").solution)
    tab.click("Squawk it")
    expect tab.count(css(".accepted")) == 1
  } else {
    tab.click("Clear")
  }

  tab.click("Drop the request")
  expect (question(tab), tab.count(css(".stamp"))) == ("", 1)
}

test "the question is asked while a word is tried again, and a no leaves that word open" {
  set_time_limit(120s)
  tab = open_ten_no()
  tab.click("Splice Ahoy again, at par")
  tab.click("Try again: ten")
  expect question(tab) == about_ten_no
  tab.click("Cancel")
  expect request(tab) == "Ahoy"
  tab.click("Close the case")
  expect (request(tab), spliced(tab)) == ("ten no", "t e n")
}

test "pieces whose success has been struck out are unfinished again" {
  set_time_limit(120s)
  tab = open_closed(:gold)
  make_statement(tab, :gold, "ten")
  tab.click("Strike out: ten")
  tab.click("Strike it out")
  tab.click("Drop the request")
  expect question(tab) == "This will erase 1 piece of “TEN”."
  tab.click("Cancel")
  ask(tab, "Ten!")
  tab.reload()
  expect (request(tab), spliced(tab)) == ("Ten!", "t e n")
}
