// A request's bench, and asking or dropping while there are pieces to lose.
import random
import test_tabs { BrowserTab, css, open_tab, wait }
import ./player {
  SilentSpeaker, ask, heading, make_statement, marked, phone, pieces_and_par, question, snip,
  snip_all, spliced, statement_field, tile,
}
import ./rules/dictionary
import ./rules/docket { Charge }
import ./rules/drafts { Drafts, request_round }
import ./rules/fixtures { asked }
import ./rules/sound { Sound }
import ./rules/splice
import ./saves { closed, gold_transcript, open_game }
import ./voice/speaker { Speaker }

with test_tabs, Speaker = SilentSpeaker {}

fn on_bench(tab: BrowserTab) -> (Text, Text) { (heading(tab), spliced(tab)) }

test "a request survives a reload with its bench, and dropping it brings back the free bench" {
  tab = open_game(closed(:gold))
  snip(tab, 0, 0, 1)
  snip(tab, 1, 0, 0)
  ask(tab, "guilty")
  expect spliced(tab) == ""
  snip(tab, 9, 7, 7)
  tab.reload()
  expect (heading(tab), spliced(tab), pieces_and_par(tab)) == ("guilty", "g", ["1", "4"])
  tab.click("Drop the request")
  tab.click("Drop it")
  for _ in 0..2 {
    expect (tab.count(css(".wanted")), tab.count(css(".piece")), spliced(tab)) == (0, 2, "eye a b")
    tab.reload()
  }

  ask(tab, "guilty")
  expect spliced(tab) == ""
}

test "a different request starts with an empty bench, and one that sounds the same doesn't" {
  tab = open_game(closed(:gold))
  ask(tab, "good night")
  snip(tab, 9, 7, 7)
  tab.click("Hint")
  ask(tab, "Good knight")
  expect (heading(tab), spliced(tab), tab.count(css(".hinted"))) == ("Good knight", "g", 1)
  ask(tab, "goodbye")
  tab.click("Replace it")
  expect (heading(tab), spliced(tab), tab.count(css(".hinted"))) == ("goodbye", "", 0)
}

test "a request waits while a word is tried again" {
  tab = open_game(closed(:gold))
  ask(tab, "guilty")
  snip(tab, 9, 7, 7)
  tab.click("Splice Ahoy again, at par")
  expect (heading(tab), spliced(tab), tab.count(css(".strip"))) == ("Ahoy", "", 2)
  snip(tab, 0, 0, 0)
  tab.click("Close the case")
  expect (heading(tab), spliced(tab)) == ("guilty", "g")
}

test "of two tabs' requests, the one that was changed last is kept, with its own bench" {
  first = open_game(closed(:gold))
  second = open_tab("/")
  ask(first, "guilty")
  ask(second, "ten")
  snip(second, 9, 26, 27)
  snip(first, 9, 7, 7)
  second.reload()
  expect (heading(second), spliced(second)) == ("guilty", "g")
}

test "a statement can be tried again while a word is open, and an open one keeps its bench" {
  tab = open_game(closed(:gold))
  make_statement(tab, :gold, "ten")
  tab.click("Try again: ten")
  snip(tab, 0, 0, 0)
  tab.click("Splice Ahoy again, at par")
  tab.click("Try again: ten")
  expect (heading(tab), spliced(tab), tab.count(css(".strip"))) == ("ten", "eye", 10)
}

test "a saved request, the free bench and a word's bench each open with their own pieces" {
  set_time_limit(120s)
  benches = `[0,[{"strip":0,"from":0,"to":1}]],[8,[{"strip":0,"from":1,"to":3}]],[9,[{"strip":9,"from":28,"to":31}]]`
  drafts = `{"benches":{"gold":[` + benches + `]},"requests":{"gold":"ten no"}}`
  tab = open_game(closed(:gold), drafts: drafts)
  expect on_bench(tab) == ("ten no", "t e n")
  tab.click("Splice Ahoy again, at par")
  expect on_bench(tab) == ("Ahoy", "eye")
  tab.click("Close the case")
  tab.click("Drop the request")
  expect tab.texts(css("dialog h2")) == ["Drop the request?"]
  tab.click("Drop it")
  for _ in 0..2 {
    expect (tab.count(css(".stamp")), spliced(tab)) == (1, "a m")
    tab.reload()
  }

  ask(tab, "ten no")
  expect (question(tab), on_bench(tab)) == ("", ("ten no", ""))
}

fn hinted_and_ringed(tab: BrowserTab) -> (Int, Int) {
  (tab.count(css(".hinted")), tab.count(css(".ringed")))
}

test "asking for the same sounds keeps the hints and the rings, unless they've just been made" {
  set_time_limit(120s)
  tab = open_game(closed(:gold))
  ask(tab, "ten")
  tab.click("Hint")
  tab.click(css("#wanted-0"))
  snip(tab, 9, 28, 30)
  ask(tab, "Ten!")
  expect (on_bench(tab), hinted_and_ringed(tab)) == (("Ten!", "t e n"), (3, 16))
  tab.click("Squawk it")
  expect (tab.count(css(".accepted")), hinted_and_ringed(tab)) == (1, (3, 16))
  ask(tab, "ten")
  expect (question(tab), on_bench(tab), hinted_and_ringed(tab)) == ("", ("ten", ""), (0, 0))
}

test "a stray tap on the court's button asks before it erases five pieces" {
  set_time_limit(120s)
  tab = open_game(
    closed(:gold),
    transcripts: gold_transcript(["guilty"]),
    window: phone,
    has_touch: true,
  )
  ask(tab, "I am guilty guilty")
  for at in [0, 2] { tab.tap(tile(0, at)) }

  tab.tap("Confession and transcript")
  tab.tap("Reuse: guilty")
  wait(600ms)
  tab.tap("Let the court choose")
  expect question(tab) == "This will erase 5 pieces of “I AM GUILTY GUILTY”."
  tab.tap("Cancel")
  tab.reload()
  expect (heading(tab), pieces_and_par(tab)[0]) == ("I am guilty guilty", "5")

  tab.tap("Let the court choose")
  tab.tap("Replace it")
  expect dictionary.words.has(heading(tab)) and spliced(tab) == ""
}

// Opens The Gold with TEN in the transcript, and its one piece on the bench for "ten no".
fn open_ten_no() -> BrowserTab {
  tab = open_game(closed(:gold), transcripts: gold_transcript(["ten"]))
  ask(tab, "ten no")
  tab.click("Reuse: ten")
  tab
}

const about_ten_no = "This will erase 1 piece of “TEN NO”."

test "Drop, Try again and Ask each ask first, and a no or Escape changes nothing" {
  set_time_limit(120s)
  tab = open_ten_no()
  tab.click("Hint")
  tab.click(tile(0, 0))
  saved = tab.stored(:local, "drafts")
  is_by_key = each(false, true)
  for way in ["Drop the request", "Try again: ten", "Ask"] {
    if way == "Ask" { ask(tab, "no") } else { tab.click(way) }
    expect question(tab) == about_ten_no
    if is_by_key { tab.press("escape") } else { tab.click("Cancel") }
    expect (question(tab), heading(tab), spliced(tab)) == ("", "ten no", "t e n")
    expect (marked(tab), tab.count(css(".hinted"))) == ("eye", 3)
    expect tab.stored(:local, "drafts") == saved
  }

  expect tab.value(statement_field) == "no" and tab.is_focused(statement_field)
}

test "a yes goes on to an empty bench, or the free one" {
  set_time_limit(120s)
  tab = open_ten_no()
  (way, yes, wanted) = each(
    ("Drop the request", "Drop it", ""),
    ("Try again: ten", "Replace it", "t e n"),
    ("Ask", "Replace it", "n oh"),
  )

  if way == "Ask" { ask(tab, "no") } else { tab.click(way) }
  tab.click(yes)
  expect tab.value(statement_field) == "" and tab.is_focused(css(".bench"))
  for _ in 0..2 {
    expect (tab.texts(css(".wanted b")).join(" "), spliced(tab)) == (wanted, "")
    tab.reload()
  }
}

test "there's no question for the same sounds, a refused line, Clear or accepted pieces" {
  set_time_limit(120s)
  tab = open_ten_no()
  for typed in ["Ten no!", "zelda"] {
    ask(tab, typed)
    expect (question(tab), heading(tab), spliced(tab)) == ("", "Ten no!", "t e n")
  }

  if each(true, false) {
    snip_all(tab, asked(:gold, "no").solution)
    tab.click("Squawk it")
    expect tab.count(css(".accepted")) == 1
  } else {
    tab.click("Clear")
  }

  tab.click("Drop the request")
  expect (question(tab), tab.count(css(".stamp"))) == ("", 1)
}

test "the question is asked while a word is tried again, and a no leaves that word open" {
  set_time_limit(120s)
  tab = open_ten_no()
  tab.click("Splice Ahoy again, at par")
  tab.click("Try again: ten")
  expect question(tab) == about_ten_no
  tab.click("Cancel")
  expect heading(tab) == "Ahoy"
  tab.click("Close the case")
  expect (heading(tab), spliced(tab)) == ("ten no", "t e n")
}

test "pieces whose success has been struck out are unfinished again" {
  set_time_limit(120s)
  tab = open_game(closed(:gold))
  make_statement(tab, :gold, "ten")
  tab.click("Strike out: ten")
  tab.click("Strike it out")
  tab.click("Drop the request")
  expect question(tab) == "This will erase 1 piece of “TEN”."
  tab.click("Cancel")
  ask(tab, "Ten!")
  tab.reload()
  expect (heading(tab), spliced(tab)) == ("Ten!", "t e n")
}

const about_five = "This will erase 5 pieces of “I AM GUILTY”."
const with_five = ("I am guilty", "eye a m g i l t ee")

fn start_five(tab: BrowserTab) {
  ask(tab, "I am guilty")
  snip_all(tab, asked(:gold, "I am guilty").solution)
}

test "Drop leaves another tab's request, and shows it with its pieces" {
  set_time_limit(120s)
  older = open_game(closed(:gold))
  newer = open_tab("/")
  ask(older, "no")
  start_five(newer)
  older.click("Drop the request")
  expect (question(older), on_bench(older)) == ("", with_five)
  newer.reload()
  expect on_bench(newer) == with_five
}

test "a tab on the free bench takes up the saved request, or asks before it replaces it" {
  set_time_limit(120s)
  first = open_game(closed(:gold))
  second = open_tab("/")
  start_five(first)
  if each(true, false) {
    ask(second, "I am guilty")
    expect (question(second), on_bench(second)) == ("", with_five)
  } else {
    ask(second, "no")
    expect question(second) == about_five
    second.click("Cancel")
    expect second.count(css(".stamp")) == 1
  }

  first.reload()
  expect on_bench(first) == with_five
}

test "asking again for what an older tab shows brings no question, and erases nothing" {
  set_time_limit(120s)
  older = open_game(closed(:gold))
  newer = open_tab("/")
  ask(older, "no")
  start_five(newer)
  ask(older, "No!")
  expect (question(older), on_bench(older)) == ("", ("No!", ""))
  newer.reload()
  expect on_bench(newer) == with_five
}

test "one question names both this tab's request and the saved one" {
  set_time_limit(120s)
  older = open_ten_no()
  newer = open_tab("/")
  ask(newer, "I am guilty")
  newer.click("Replace it")
  snip_all(newer, asked(:gold, "I am guilty").solution)
  ask(older, "no")
  expect question(older) == "This will erase 1 piece of “TEN NO” and 5 pieces of “I AM GUILTY”."
  older.click("Cancel")
  older.click("Drop the request")
  expect question(older) == about_ten_no
  older.click("Drop it")
  expect on_bench(older) == with_five
}

test "a yes doesn't cover pieces that were cut while the question was open, even unheard" {
  set_time_limit(120s)
  first = open_ten_no()
  second = open_tab("/")
  one_piece = first.stored(:local, "drafts")
  snip(second, 0, 0, 0)
  two_pieces = first.stored(:local, "drafts")
  first.store(:local, "drafts", one_piece)
  first.click("Drop the request")
  expect question(first) == about_ten_no
  first.store(:local, "drafts", two_pieces, is_heard: each(true, false))
  first.click("Drop it")
  expect question(first) == "This will erase 2 pieces of “TEN NO”."
  first.click("Cancel")
  first.reload()
  expect on_bench(first) == ("ten no", "t e n eye")
}

test "another tab's later pieces withdraw the verdict when they're brought up" {
  set_time_limit(120s)
  first = open_ten_no()
  second = open_tab("/")
  first.click("Squawk it")
  expect first.count(css(".rejected")) == 1
  snip_all(second, asked(:gold, "no").solution)
  ask(first, "ten no")
  expect (on_bench(first), first.count(css(".rejected"))) == (("ten no", "t e n n oh"), 0)
}

test "a yes saves nothing once another tab has started the case again" {
  set_time_limit(120s)
  tab = open_ten_no()
  tab.click(each("Drop the request", "Try again: ten"))
  tab.store(:local, "progress", `{"last_opened":"gold"}`, is_heard: false)
  tab.store(:local, "drafts", none, is_heard: false)
  tab.click(css("dialog button", showing: " it"))
  expect (on_bench(tab), tab.stored(:local, "drafts")) == (("Ahoy", ""), none)
}

test "pieces that couldn't be saved are kept, and asked about, like any others" {
  set_time_limit(120s)
  tab = open_ten_no()
  tab.set_storage_full(true)
  snip(tab, 0, 0, 0)
  ask(tab, "ten no")
  tab.click("Splice Ahoy again, at par")
  tab.click("Try again: ten")
  expect question(tab) == "This will erase 2 pieces of “TEN NO”."
  tab.click("Replace it")
  expect on_bench(tab) == ("ten", "")
}

// Some pieces for a request, and what a question would call them.
data Work { sounds: List<Sound>, tiles: Text, name: Text }

fn work_of(wording: Str, tiles: Str, count: Size) -> Work? {
  if count == 0 { return none }
  name = "{count.with_noun("piece", "pieces")} of “{wording.upper_ascii()}”"
  Work { sounds: asked(:gold, wording).phrase.sounds, tiles, name }
}

fn saved_work(tab: BrowserTab) -> Work? {
  drafts = try Drafts.read(try tab.stored(:local, "drafts"))
  cuts = drafts.bench(:gold, request_round(:gold))
  tiles = splice.sounds_of(Charge.gold.case().denials, cuts).map(sound => sound.name).join(" ")
  work_of((try drafts.requested(:gold)).phrase.text, tiles, cuts.size)
}

fn shown_work(tab: BrowserTab) -> Work? {
  if not tab.is_visible("Drop the request") or tab.count(css(".accepted")) == 1 { return none }
  work_of(heading(tab), spliced(tab), tab.count(css(".piece")))
}

// Whether these very pieces are still saved or shown.
fn is_kept(tab: BrowserTab, work: Work) -> Bool {
  [saved_work(tab), shown_work(tab)].any(
    it => it?.sounds == work.sounds and it?.tiles == work.tiles
  )
}

type Chore = cut | reuse | squawk | try_a_word | reload
type Demand = ask | try_again | let_the_court_choose | drop

test "whichever tab cut them, pieces go only after a yes to a question that names them" {
  set_time_limit(240s)
  var dice = random.new(each(0..6))
  tabs = [open_game(closed(:gold), transcripts: gold_transcript(["ten"])), open_tab("/")]
  tabs[0].click("Turn the sound off")
  for _ in 0..14 {
    for _ in 0..2 {
      worker = tabs[dice.below(2)]
      match [Chore.cut, Chore.all[dice.below(Chore.all.size)]][dice.below(2)] {
        :cut => snip(worker, 0, 0, dice.below(3))
        :reuse => if worker.is_enabled("Reuse: ten") { worker.click("Reuse: ten") }
        :squawk => if worker.is_enabled("Squawk it") { worker.click("Squawk it") }
        :try_a_word => worker.click("Splice Ahoy again, at par")
        :reload => worker.reload()
      }
    }

    tab = tabs[dice.below(2)]
    (saved, shown) = (saved_work(tab), shown_work(tab))
    before = (tab.stored(:local, "drafts"), on_bench(tab))

    // Of two sets of pieces for one request, the saved one is the later, and is the one that
    // counts.
    unfinished = [saved, if shown?.sounds == saved?.sounds { none } else { shown }]
    match [Demand.ask, Demand.all[dice.below(Demand.all.size)]][dice.below(2)] {
      :ask if tab.is_visible(statement_field) =>
        ask(tab, ["ten", "night", "Knight!"][dice.below(3)])
      :let_the_court_choose if tab.is_visible(statement_field) => tab.click("Let the court choose")
      :drop if tab.is_visible("Drop the request") => tab.click("Drop the request")
      else => tab.click("Try again: ten")
    }

    warning = question(tab)
    if not warning.is_empty() and dice.below(3) == 0 {
      tab.click("Cancel")
      expect (tab.stored(:local, "drafts"), on_bench(tab)) == before
      continue
    }

    if not warning.is_empty() { tab.click(css("dialog button", showing: " it")) }
    lost = unfinished.filter_map(work => work).filter(work => not is_kept(tab, work))
    expect lost.filter(work => not warning.contains(" {work.name}")) == []
    expect warning.is_empty() == lost.is_empty()
    if saved is some(work) and not lost.has(work) { expect saved_work(tab)?.tiles == work.tiles }
  }
}
