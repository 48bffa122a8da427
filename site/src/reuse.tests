// Copying a transcript entry's pieces to the bench.
import test_tabs { BrowserTab, css, open_tab }
import ./player {
  SilentSpeaker, ask, handle, heading, last_played, make_statement, marked, pieces, pieces_and_par,
  remove_button, snip, snip_all, spliced, status, tile, transcript,
}
import ./rules/docket { Charge }
import ./rules/fixtures { asked, lawyer_in_five }
import ./rules/splice { Cut }
import ./saves { closed, gold_transcript, open_game }
import ./voice/speaker { Speaker }
import ./voice/synthesizer
import ./voice/tape
import ./voice/wav

with test_tabs, Speaker = SilentSpeaker {}

fn recording_of(charge: Charge, cuts: [Cut]) -> List<F32> {
  synthesizer.render(tape.of_splice(charge.case().denials, cuts) + [tape.pause])
}

test "a reused statement goes on the end of a longer one, and is spoken but not judged" {
  set_time_limit(120s)
  tab = open_game(closed(:gold))
  make_statement(tab, :gold, "guilty")
  ask(tab, "I am guilty")
  snip(tab, 0, 0, 2)
  tab.click("Reuse: guilty")
  expect pieces(tab) == ["eyeam", "g", "il", "t", "ee"] and pieces_and_par(tab) == ["5", "5"]
  expect (heading(tab), transcript(tab)) == ("I am guilty", ["guilty★"])
  expect status(tab) == "That looks incriminating. Squawk it!"
  expect last_played() == recording_of(:gold, asked(:gold, "guilty").solution)
  tab.click("Squawk it")
  expect transcript(tab) == ["I am guilty★", "guilty★"]
}

test "a statement is improved from its own pieces, and its entry waits for the squawk" {
  set_time_limit(240s)
  tab = open_game(closed(:talking))
  ask(tab, "I love my lawyer")
  snip_all(tab, lawyer_in_five)
  tab.click("Squawk it")
  tab.click("Try again: I love my lawyer")
  expect pieces(tab) == []
  tab.click("Reuse: I love my lawyer")
  expect pieces(tab) == ["eye", "l", "uhv", "meye", "loyer"]
  for number in [5, 4] { tab.click(remove_button(number)) }

  snip(tab, 7, 0, 4)
  expect transcript(tab) == ["I love my lawyer+2"]
  tab.click("Download: I love my lawyer")
  expect tab.downloads()[0].body == wav.encode(recording_of(:talking, lawyer_in_five))
  tab.click("Squawk it")
  expect transcript(tab) == ["I love my lawyer+1"]
  tab.click("Clear")
  tab.click("Reuse: I love my lawyer")
  expect pieces(tab) == ["eye", "l", "uhv", "meyeloyer"]
}

test "each copy is a piece of its own, which outlasts its entry and a reload" {
  set_time_limit(120s)
  tab = open_game(closed(:gold))
  make_statement(tab, :gold, "good night")
  tab.click("Drop the request")
  snip(tab, 9, 28, 30)
  for _ in 0..2 { tab.click("Reuse: good night") }

  expect pieces(tab) == ["ten", "g", "uudn", "eyet", "g", "uudn", "eyet"]
  tab.click(remove_button(5))
  expect pieces(tab) == ["ten", "g", "uudn", "eyet", "uudn", "eyet"]
  tab.click("Strike out: good night")
  tab.click("Strike it out")
  tab.reload()
  expect (transcript(tab), pieces(tab)) == ([], ["ten", "g", "uudn", "eyet", "uudn", "eyet"])
}

test "one copy can be moved without the other" {
  set_time_limit(120s)
  tab = open_game(closed(:gold), transcripts: gold_transcript(["good night"]))
  tab.double_click("Reuse: good night")
  tab.focus(handle(4))
  for key in ["space", "right", "space"] { tab.press(key) }
  expect pieces(tab) == ["g", "uudn", "eyet", "uudn", "g", "eyet"]
}

test "reusing clears the verdict and a half-made cut, but not the hints or the rings" {
  set_time_limit(120s)
  tab = open_game(closed(:gold))
  make_statement(tab, :gold, "ten")
  ask(tab, "ten ten")
  tab.click("Hint")
  tab.click(css("#wanted-0"))
  (hinted, ringed) = (tab.texts(css(".hinted")), tab.texts(css(".ringed")))
  expect hinted == ["t", "e", "n"] and ringed.size == 16
  tab.click("Reuse: ten")
  tab.click("Squawk it")
  expect status(tab).starts_with("Objection!") and tab.count(css(".rejected")) == 1
  tab.click("Reuse: ten")
  expect status(tab) == "That looks incriminating. Squawk it!" and tab.count(css(".rejected")) == 0
  expect (tab.texts(css(".hinted")), tab.texts(css(".ringed"))) == (hinted, ringed)

  tab.click(tile(0, 0))
  expect marked(tab) == "eye"
  tab.click("Reuse: ten")
  expect (marked(tab), pieces(tab)) == ("", ["ten", "ten", "ten"])
  tab.click(remove_button(2))
  tab.click("Squawk it")
  expect transcript(tab) == ["ten ten★", "ten★"]

  // A success is a verdict too.
  tab.click("Reuse: ten")
  expect tab.count(css(".accepted")) == 0
  tab.reload()
  expect (heading(tab), pieces(tab)) == ("ten ten", ["ten", "ten", "ten"])
}

fn storage_of(tab: BrowserTab) -> List<(Text, Text?)> {
  tab.stored_keys(:local).sorted().map(key => (key, tab.stored(:local, key)))
}

test "on any bench, reusing saves and shows just what cutting the same pieces by hand does" {
  set_time_limit(120s)
  tab = open_game(closed(:gold), transcripts: gold_transcript(["annoy a hen"]))
  match each("free", "request", "word") {
    "request" => ask(tab, "guilty")
    "word" => tab.click("Splice Massachusetts again, at par")
    else => {}
  }

  snip(tab, 1, 0, 1)
  before = storage_of(tab)
  cuts = asked(:gold, "annoy a hen").solution
  snip_all(tab, cuts)
  by_hand = (storage_of(tab), tab.texts(css(".bench")))
  for _ in cuts { tab.press("backspace") }

  expect storage_of(tab) == before
  tab.click("Reuse: annoy a hen")
  expect (storage_of(tab), tab.texts(css(".bench"))) == by_hand
  expect storage_of(tab).filter(item => not before.has(item)).map(item => item.0) == ["drafts"]
}

test "a word that's tried again takes no piece from a strip that came after it" {
  set_time_limit(120s)
  reason = "Statements cut from later exhibits can't be reused for this word."
  tab = open_game(closed(:gold), transcripts: gold_transcript(["ahoy", "ten", "I am six"]))
  expect tab.count(css(".statements :disabled")) == 0 and not tab.is_visible(reason)

  // "Six" is in exhibit C, which AHOY earns. "Ten" is in the last.
  tab.click("Splice Captain again, at par")
  expect tab.is_enabled("Reuse: I am six") and tab.is_disabled("Reuse: ten")
  tab.click("Splice Ahoy again, at par")
  expect tab.is_disabled("Reuse: I am six") and tab.is_visible(reason)
  tab.click("Reuse: ahoy")
  expect (heading(tab), spliced(tab), tab.count(css(".strip"))) == ("Ahoy", "uh h oy", 2)
  tab.click("Squawk it")
  expect tab.count(css(".accepted")) == 1
}

test "two tabs that reuse an entry on different benches keep both" {
  set_time_limit(120s)
  first = open_game(closed(:gold), transcripts: gold_transcript(["ahoy"]))
  second = open_tab("/")
  second.click("Splice Ahoy again, at par")
  for tab in [first, second, first] { tab.click("Reuse: ahoy") }

  second.reload()
  expect spliced(second) == "uh h oy uh h oy"
  first.click("Splice Ahoy again, at par")
  expect spliced(first) == "uh h oy"
}
