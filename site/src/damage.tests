// Saves that have been damaged, or written by hand.
import json
import random
import test_tabs { BrowserTab, css, open_tab }
import ./player {
  SilentSpeaker, ask, choose_case, heading, make_statement, make_words, pieces, restart_open_case,
  snip, snip_all, spliced, statement_field, tallies, transcript,
}
import ./rules/docket { Charge }
import ./rules/fixtures { asked, cut_of, sound_by_sound }
import ./rules/splice { Cut }
import ./saves { at_word, closed, filed, first_edition_save, open_game, with_splices }
import ./voice/speaker { Speaker }

with test_tabs, Speaker = SilentSpeaker {}

test "a damaged or forged save earns nothing" {
  tab = open_game(each("squawk", `{"splices":{"talking":[[{"strip":9,"from":0,"to":99}]]}}`))
  expect heading(tab) == "Meet"
}

test "a saved word that no longer fits the script doesn't cost the words after it" {
  var words = copy Charge.talking.case().solutions
  words[0] = words[0].reversed()
  tab = open_game(with_splices(:talking, words))
  expect heading(tab) == "Meet"

  snip(tab, 1, 9, 10)
  if each(false, true) { tab.click("Squawk it") }
  snip(tab, 0, 5, 5)
  tab.click("Squawk it")
  expect tallies(tab) == ["8/8", "0/8", "0/8"]
}

const notice = "Some saved words couldn't be restored, so they've been left out."

// The three cases' counts, and whether the notice shows.
fn standing(tab: BrowserTab) -> (Text, Bool) { (tallies(tab).join(" "), tab.is_visible(notice)) }

// The JSON of each of a case's first `count` words.
fn written_words(charge: Charge, count: Size) -> List<Text> {
  charge.case().solutions[..count].map(cuts => json.encode(cuts))
}

fn save_of(cases: [List<Text>]) -> Text {
  members = List.filled_by(cases.size, at => "\"{Charge.all[at].name}\":[{cases[at].join(",")}]")
  `{"splices":{` + members.join(",") + "}}"
}

test "a cut that begins at -1 leaves the earlier words and the other cases, and brings a notice" {
  var gold = written_words(:gold, 3)
  gold[2] = gold[2].replace(`"from":15`, `"from":-1`)
  tab = open_game(save_of([written_words(:talking, 8), written_words(:crackers, 5), gold]))
  expect standing(tab) == ("8/8 5/8 2/8", true)
  choose_case(tab, :crackers)
  tab.reload()
  expect standing(tab) == ("8/8 5/8 2/8", true)
}

test "making a word that couldn't be read brings back the words after it" {
  var talking = written_words(:talking, 8)
  talking[1] = `"x"`
  tab = open_game(save_of([talking]))
  expect (standing(tab), heading(tab)) == (("1/8 0/8 0/8", true), "naughty")
  for (first, last) in [(0, 0), (7, 8), (10, 10)] { snip(tab, 1, first, last) }
  tab.click("Squawk it")
  expect standing(tab) == ("8/8 0/8 0/8", false)
  tab.reload()
  expect standing(tab) == ("8/8 0/8 0/8", false)
}

test "if nothing can be read, the game says so and starts afresh" {
  tab = open_game(`{"splices":`)
  expect standing(tab) == ("0/8 0/8 0/8", true)
  make_words(tab, :talking, 1)
  tab.reload()
  expect standing(tab) == ("1/8 0/8 0/8", false)
}

test "an unfinished splice that can't be read costs only its bench" {
  (good, bad) = (`[{"strip":0,"from":0,"to":2}]`, `[{"strip":0,"from":-1,"to":2}]`)
  talking = "[[0,{good}],[1,{bad}]]"
  damaged = `{"benches":{"talking":` + talking + `,"gold":[[0,` + good + "]]}}"
  tab = open_game(at_word(:talking, 1), drafts: damaged)
  expect (standing(tab), spliced(tab)) == (("1/8 0/8 0/8", false), "")
  snip(tab, 1, 0, 0)
  tab.reload()
  expect spliced(tab) == "n"
  tab.click("Splice Meet again, at par")
  expect spliced(tab) == "eye k"
  choose_case(tab, :gold)
  expect spliced(tab) == "eye a"
}

// Each of these is JSON, and none is any part of an honest save.
const rubbish: List<Text> = [
  "-1", "1.5", "1e999", "99999999999999999999", "null", "true", `"x"`, `"\ud800"`, `{}`,
  `{"to":1,"to":2}`, "[7]", "[".repeat(300) + "]".repeat(300),
]

// Puts `value` in place of a whole splice, one of its cuts, or one number of a cut.
fn spoiled(cuts: [Cut], value: Str, edit dice: random.Rng) -> Text {
  var written = cuts.map(cut => json.encode(cut))
  at = dice.below(cuts.size)
  (name, number) =
    [("strip", cuts[at].strip), ("from", cuts[at].from), ("to", cuts[at].to)][dice.below(3)]
  match dice.below(3) {
    0 => return value
    1 => written[at] = value
    else => written[at] = written[at].replace("\"{name}\":{number}", "\"{name}\":{value}")
  }

  "[{written.join(",")}]"
}

test "whichever words are damaged, a case keeps those before them, and no other word is erased" {
  set_time_limit(120s)
  seed = each(0..2 * rubbish.size)
  var dice = random.new(seed)
  honest = Charge.all.map(charge => written_words(charge, 1 + dice.below(8)))
  var cases = copy honest, counts = honest.map(words => words.size)
  for value in [rubbish[seed / 2], rubbish[dice.below(rubbish.size)]][..1 + seed % 2] {
    at = dice.below(3)
    round = dice.below(honest[at].size)
    cases[at][round] = spoiled(Charge.all[at].case().solutions[round], value, edit dice)
    counts[at] = min(counts[at], round)
  }

  expected = (counts.map(count => "{count}/8").join(" "), true)
  tab = open_game(save_of(cases))
  expect standing(tab) == expected

  // Opening a case writes the whole save again.
  choose_case(tab, :crackers)
  tab.reload()
  expect standing(tab) == expected
  stored = json.parse(tab.stored(:local, "progress") else "")
  expect stored.at("last_opened").text() == "crackers"
  for at, charge in Charge.all {
    for round, word in honest[at] {
      if cases[at][round] == word {
        expect stored.at("splices").at(charge.name).item(round).json() == word
      }
    }
  }
}

test "whatever stands in a case's place costs only that case, and in the open case's, nothing" {
  set_time_limit(120s)
  index = each(0..rubbish.size)
  lost = Charge.all[index % 3]
  honest = save_of(Charge.all.map(charge => written_words(charge, 4)))
  tab = open_game(honest.replace("[{written_words(lost, 4).join(",")}]", rubbish[index]))
  counts = Charge.all.map(charge => if charge == lost { "0/8" } else { "4/8" }).join(" ")
  expect standing(tab) == (counts, true)
  choose_case(tab, lost)
  make_words(tab, lost, 1)
  tab.reload()
  expect standing(tab) == (counts.replace("0/8", "1/8"), false)

  tab.store(:local, "progress", first_edition_save.replace(`"crackers",`, rubbish[index] + ","))
  tab.reload()
  expect standing(tab) == ("8/8 8/8 8/8", false)
}

test "whatever spoils one bench, or all of one case's, the others come back" {
  set_time_limit(120s)
  seed = each(0..rubbish.size)
  var dice = random.new(seed)
  cuts = [cut_of(0, 0, 2), cut_of(1, 1, 2)]
  (value, good) = (rubbish[seed], "[0,{json.encode(cuts)}]")
  var talking: List<Text> = [good, value, "[{value},[]]", "[1,{spoiled(cuts, value, edit dice)}]"]
  dice.shuffle(edit talking)
  members = "\"talking\":[{talking.join(",")}],\"crackers\":{value},\"gold\":[{good}]"
  tab = open_game(at_word(:talking, 1), drafts: `{"benches":{` + members + "}}")
  expect (standing(tab), spliced(tab)) == (("1/8 0/8 0/8", false), "")

  // A cut writes all of the benches again.
  snip(tab, 1, 0, 0)
  tab.reload()
  tab.click("Splice Meet again, at par")
  expect spliced(tab) == "eye k oh"
  choose_case(tab, :crackers)
  expect spliced(tab) == ""
  choose_case(tab, :gold)
  expect spliced(tab) == "eye a oh"
}

test "an honest save, or none, brings no notice" {
  expect standing(open_tab("/")) == ("0/8 0/8 0/8", false)
  expect standing(open_game(first_edition_save)) == ("8/8 8/8 8/8", false)
  expect standing(open_game(save_of([[], written_words(:crackers, 3)]))) == ("0/8 3/8 0/8", false)
}

const gold_statements: List<Text> = ["guilty", "good night", "ten"]

fn filed_gold() -> List<Text> { gold_statements.map(wording => filed(:gold, wording)) }

// A save of transcripts, with this JSON for The Gold's. The Talking's has one statement.
fn with_gold(gold: Str) -> Text {
  `{"statements":{` + "\"talking\":[{filed(:talking, "my lawyer")}],\"gold\":{gold}" + "}}"
}

test "a statement's cut that begins at -1 costs only that statement, and brings the notice" {
  set_time_limit(120s)
  var gold = filed_gold()
  from = asked(:gold, "good night").solution[0].from
  gold[1] = gold[1].replace_first("\"from\":{from}", `"from":-1`)
  tab = open_game(closed(:gold), transcripts: with_gold("[{gold.join(",")}]"), is_muted: true)
  expect (transcript(tab), standing(tab)) == (["ten★", "guilty★"], ("8/8 8/8 8/8", true))

  // A worse splice doesn't change the transcript, and nor does another case's statement.
  tab.click("Try again: ten")
  snip_all(tab, sound_by_sound(asked(:gold, "ten")))
  tab.click("Squawk it")
  choose_case(tab, :talking)
  make_statement(tab, :talking, "no")
  tab.reload()
  expect (transcript(tab), standing(tab)) == (["no★", "my lawyer★"], ("8/8 8/8 8/8", true))

  choose_case(tab, :gold)
  match each("make", "strike", "restart") {
    "make" => make_statement(tab, :gold, "no")
    "strike" => {
      tab.click("Strike out: ten")
      tab.click("Strike it out")
    }
    else => restart_open_case(tab)
  }

  tab.reload()
  expect not tab.is_visible(notice)
}

test "a statement that's saved after a damaged one keeps the player's own pieces" {
  set_time_limit(120s)
  in_three = [cut_of(9, 28, 29), cut_of(9, 29, 30), cut_of(9, 30, 31)]
  gold = json.fill(`[7,{"wording":"ten","cuts":?}]`, in_three)
  tab = open_game(closed(:gold), transcripts: with_gold(gold), is_muted: true)
  expect (transcript(tab), standing(tab)) == (["ten+2"], ("8/8 8/8 8/8", true))
  tab.click("Reuse: ten")
  expect pieces(tab) == ["t", "e", "n"]
}

test "a damaged word hides its case's statements and request, and a restart erases them" {
  set_time_limit(240s)
  tab = open_game(
    closed(:gold),
    transcripts: with_gold("[{filed_gold().join(",")}]"),
    is_muted: true,
  )
  ask(tab, "cookie")
  var gold = written_words(:gold, 8)
  gold[2] = gold[2].replace(`"from":15`, `"from":-1`)
  tab.store(:local, "progress", save_of([written_words(:talking, 8), [], gold]))
  tab.reload()
  choose_case(tab, :gold)
  expect (standing(tab), heading(tab)) == (("8/8 0/8 2/8", true), "Featherbeard")
  expect tab.count(css(".statements")) == 0 and not tab.is_visible(statement_field)

  snip_all(tab, Charge.gold.case().solutions[2])
  tab.click("Squawk it")
  expect transcript(tab) == ["ten★", "good night★", "guilty★"]
  tab.click("Close the case")
  expect (standing(tab), heading(tab)) == (("8/8 0/8 8/8", false), "cookie")

  tab.click("Start this case again")
  expect tab.has_text(css("dialog"), "So will its statements and any open request.")
  tab.click("Erase the tapes")
  make_words(tab, :gold, 8)
  expect tab.is_visible("No statements yet.") and tab.count(css(".wanted")) == 0
  choose_case(tab, :talking)
  expect transcript(tab) == ["my lawyer★"]
}

test "a case that has lost all its words can still be rid of its statements" {
  tab = open_game(`{"last_opened":"gold"}`, transcripts: with_gold("[7]"))
  expect standing(tab) == ("0/8 0/8 0/8", true)
  restart_open_case(tab)
  expect not tab.is_visible(notice) and tab.is_disabled("Start this case again")
}

test "whatever spoils a statement, or all of one case's, the others outlast the next save" {
  set_time_limit(240s)
  seed = each(0..2 * rubbish.size)
  var dice = random.new(seed)
  (value, at) = (rubbish[seed / 2], dice.below(3))
  cuts = asked(:gold, gold_statements[at]).solution
  var gold = filed_gold(), left = gold_statements.map(wording => "{wording}★")
  gold[at] = match dice.below(3) {
    0 => value
    1 => gold[at].replace(json.quote(gold_statements[at]), value)
    else => gold[at].replace(json.encode(cuts), spoiled(cuts, value, edit dice))
  }

  _ = left.remove(at)
  if seed % 2 == 1 { left.clear() }
  damaged = if seed % 2 == 0 { "[{gold.join(",")}]" } else { value }
  tab = open_game(closed(:gold), transcripts: with_gold(damaged), is_muted: true)
  choose_case(tab, :talking)
  make_statement(tab, :talking, "no")
  tab.reload()
  expect transcript(tab) == ["no★", "my lawyer★"]
  choose_case(tab, :gold)
  expect (transcript(tab), standing(tab)) == (left.reversed(), ("8/8 8/8 8/8", true))
}

test "if no statement can be read, the words stay, and the notice goes with the next statement" {
  tab = open_game(closed(:gold), transcripts: with_gold("["), is_muted: true)
  expect (transcript(tab), standing(tab)) == ([], ("8/8 8/8 8/8", true))
  make_statement(tab, :gold, "ten")
  expect (transcript(tab), standing(tab)) == (["ten★"], ("8/8 8/8 8/8", false))
}

test "a saved request that can't be read or made costs only itself" {
  set_time_limit(120s)
  values = rubbish + [`"cake"`]
  benches = `{"gold":[[8,[{"strip":0,"from":0,"to":2}]]]}`
  requests = `{"talking":"my lawyer","gold":` + values[each(0..values.size)] + "}"
  damaged = `{"benches":` + benches + `,"requests":` + requests + "}"
  tab = open_game(closed(:gold), drafts: damaged)
  expect (tab.count(css(".wanted")), spliced(tab), tab.is_visible(notice)) == (0, "eye a", false)
  choose_case(tab, :talking)
  expect heading(tab) == "my lawyer"
}
