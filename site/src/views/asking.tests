// Typing a statement, or letting the court choose one. A request's bench is in requesting.tests.
import test_tabs { BrowserTab, css }
import ../player {
  SilentSpeaker, ask, choose_case, heading, last_played, marked, pieces_and_par, snip, snip_all,
  spliced, statement_field, status, tile,
}
import ../rules/court
import ../rules/fixtures { asked, said }
import ../rules/transcript { Transcript }
import ../saves { at_word, closed, gold_transcript, open_game }
import ../voice/lines
import ../voice/speaker { Speaker }

with test_tabs, Speaker = SilentSpeaker {}

fn refusal(tab: BrowserTab) -> Text { tab.texts(css("#refusal")).join("") }

test "only a closed case can be cross-examined" {
  expect not open_game(at_word(:talking, 7)).is_visible(statement_field)
  tab = open_game(at_word(:talking, 8))
  expect tab.is_visible(statement_field) and not tab.is_visible("Hint")
  expect status(tab)
    == "Off the record, every strip is yours. Splice freely, or ask for a statement above."
}

test "a typed statement is requested, and has hints and objections as a word does" {
  tab = open_game(closed(:talking))
  ask(tab, "  i LOVE my  lawyer! ")
  expect (heading(tab), pieces_and_par(tab)) == ("i LOVE my lawyer!", ["0", "3"])
  expect tab.texts(css(".wanted b")).join("-") == "eye-l-uh-v-m-eye-l-oy-er"
  expect tab.value(statement_field) == ""
  for _ in 0..3 { tab.press("h") }

  // The first piece lies inside the third.
  expect tab.is_disabled("Hint") and tab.texts(css(".hinted")).join(" ") == "m eye l oy er uh v"
  expect status(tab).ends_with("then m-eye-l-oy-er from exhibit H.")
  snip(tab, 7, 1, 3)
  tab.click("Squawk it")
  expect status(tab)
    == "Objection! The court heard eye-l-oy. Sound 3 should be uh as in “cup”, not oy as in “boy”."
  expect tab.count(css(".rejected")) == 1
}

test "a success is performed, and the parrot repeats its last denial and gives no strip" {
  tab = open_game(closed(:talking))
  statement = asked(:talking, "I love my lawyer")
  ask(tab, "I love my lawyer")
  snip_all(tab, statement.solution)
  tab.click("Squawk it")
  expect status(tab) == "On the record, in 3 pieces! That's par: it can't be done in fewer."
  retort = said("I do not speak English, and I resent your appalling grammar!")
  expect last_played() == lines.recording([
    lines.spliced(statement.charge.case().denials, statement.solution),
    lines.outcry,
    lines.denial(retort, 9),
  ])
  expect tab.count(css(".strip")) == 10

  // Another try starts afresh.
  if each(true, false) { tab.reload() } else { ask(tab, "I love my lawyer") }
  expect (heading(tab), pieces_and_par(tab)) == ("I love my lawyer", ["0", "3"])
}

test "a refusal gives its reason, and the open request and its bench outlast it" {
  set_time_limit(120s)
  tab = open_game(closed(:talking))
  ask(tab, "my lawyer")
  snip(tab, 7, 0, 1)
  for (typed, reason) in [
    ("I stole the cheese", "“CHEESE” needs ch as in “chin”, which this case's strips lack."),
    ("I love Zelda cheese", "“ZELDA” isn't in the dictionary."),
    ("no no no no no no no", "A statement has one to six words, and that has 7."),
    ("", "A statement has one to six words, and that has 0."),
  ] {
    ask(tab, typed)
    expect (refusal(tab), tab.value(statement_field)) == (reason, typed)
    expect (heading(tab), spliced(tab)) == ("my lawyer", "m eye")
  }

  choose_case(tab, :crackers)
  expect refusal(tab) == ""
  for (typed, par) in [("I stole the cheese", "6"), ("Grandma’s", "3")] {
    ask(tab, typed)
    expect pieces_and_par(tab) == ["0", par]
  }

  tab.reload()
  choose_case(tab, :talking)
  expect (heading(tab), spliced(tab)) == ("my lawyer", "m eye")
}

test "a word with several closing marks is refused, and quoted with all of them" {
  set_time_limit(120s)
  tab = open_game(closed(:gold))
  for (typed, quoted) in [("no!!", "NO!!"), ("no...", "NO..."), ("zelda!", "ZELDA")] {
    ask(tab, typed)
    expect refusal(tab) == "“{quoted}” isn't in the dictionary."
  }

  ask(tab, "no!")
  expect (refusal(tab), heading(tab)) == ("", "no!")
}

fn suggestions(tab: BrowserTab) -> List<Text> { tab.texts(css("[role=option]")) }

test "the words that the case can make are suggested, and picking one completes it" {
  tab = open_game(closed(:talking))
  tab.type(statement_field, "I stole the chee")
  expect suggestions(tab) == []
  tab.type(statement_field, "I Sto")
  expect suggestions(tab) == ["stole"]
  choose_case(tab, :crackers)
  tab.type(statement_field, "I stole the chee")
  expect suggestions(tab) == ["cheese"]
  if each(true, false) {
    tab.click(css("[role=option]"))
  } else {
    for key in ["down", "enter"] { tab.press(key) }
  }

  expect (tab.value(statement_field), suggestions(tab)) == ("I stole the cheese ", [])
  tab.press("enter")
  expect heading(tab) == "I stole the cheese"
}

test "a word that's being mended in the middle of a line is the one that's completed" {
  tab = open_game(closed(:crackers))
  tab.type(statement_field, "Grandma’s chx is stale")
  for key in List.filled(10, "left") + ["e"] { tab.press(key) }
  expect suggestions(tab) == ["cheese"]
  for key in ["down", "enter"] { tab.press(key) }
  expect tab.value(statement_field) == "Grandma’s cheese is stale"
}

test "a suggestion keeps a dictionary word that follows the caret, and replaces anything else" {
  set_time_limit(120s)
  tab = open_game(closed(:gold))
  for (line, keys, rest) in [
    ("night ten", "home g o o", "night ten"),
    ("Night!", "home g o o", "Night!"),
    ("god ten", "home right right o", "ten"),
  ] {
    tab.type(statement_field, line)
    for key in keys.split(' ') { tab.press(key) }

    tab.click(css("[role=option]", text: "good"))
    expect tab.value(statement_field) == "good {rest}"

    // This shows where the caret is.
    tab.press("x")
    expect tab.value(statement_field) == "good x{rest}"
  }
}

test "the end of a word is kept too, if it's a word by itself" {
  tab = open_game(closed(:gold))
  tab.type(statement_field, "cannot")
  for _ in 0..3 { tab.press("left") }

  tab.click(css("[role=option]", text: "cannot"))
  expect tab.value(statement_field) == "cannot not"
}

test "a word isn't offered for replacing once the caret has moved in front of it" {
  set_time_limit(120s)
  tab = open_game(closed(:gold))
  tab.type(statement_field, "a")
  expect suggestions(tab).has("ahoy")
  if each(true, false) {
    tab.press("home")
  } else {
    tab.point_at(statement_field, 3, 15)
    tab.pointer_down()
    tab.pointer_up()
  }

  expect suggestions(tab) == []
  for key in ["down", "enter"] { tab.press(key) }
  expect (heading(tab), tab.value(statement_field)) == ("a", "")
}

test "the case's words can be browsed, and one that's picked goes on the end of the line" {
  tab = open_game(closed(:talking))
  tab.type(statement_field, "my")
  tab.click("Browse the words")
  words = tab.texts(css("dialog li"))
  expect words.size == 306 and words.has("your") and not words.has("cheese")
  tab.click("lawyer")
  expect tab.value(statement_field) == "my lawyer " and tab.is_focused(statement_field)
}

test "typing sets off no shortcut" {
  tab = open_game(closed(:talking))
  ask(tab, "my lawyer")
  snip(tab, 7, 0, 1)
  tab.click(tile(7, 2))
  for key in ["s", "h", "n", "backspace", "escape"] { tab.press_in(statement_field, key) }
  expect (spliced(tab), marked(tab), tab.count(css(".hinted, .rejected"))) == ("m eye", "l", 0)
}

test "the court draws its words at random, and never the one that's open" {
  set_time_limit(120s)
  tab = open_game(closed(:gold))
  allowed = court.choices(Transcript(:gold), none).map(choice => choice.phrase.text)
  var drawn = Set<Text>()
  for _ in 0..12 {
    before = heading(tab)
    tab.click("Let the court choose")
    expect allowed.has(heading(tab)) and heading(tab) != before
    drawn.add(heading(tab))
  }

  expect drawn.size > 6
}

test "the court says when no word is left, and typing still works" {
  set_time_limit(240s)
  all = court.choices(Transcript(:gold), none).map(choice => choice.phrase.text)
  others = all.filter(word => word != "guilty")
  tab = open_game(closed(:gold), transcripts: gold_transcript(others))
  tab.click("Let the court choose")
  expect (heading(tab), pieces_and_par(tab), refusal(tab)) == ("guilty", ["0", "4"], "")

  // The last word is first the open request, and then in the transcript.
  none_left = "The court has no word left to choose in this case. You can still type one."
  snip_all(tab, asked(:gold, "guilty").solution)
  tab.click("Let the court choose")
  expect (refusal(tab), spliced(tab)) == (none_left, "g i l t ee")
  tab.click("Squawk it")
  tab.click("Drop the request")
  expect (refusal(tab), tab.count(css(".statements li"))) == ("", 60)
  tab.click("Let the court choose")
  expect refusal(tab) == none_left
  ask(tab, "pirate")
  expect (heading(tab), refusal(tab)) == ("pirate", "")
}
