// What a player does and sees, for the page tests to share.
import test_tabs { BrowserTab, css }
import ./rules/docket { Charge }
import ./rules/fixtures { asked }
import ./rules/splice { Cut }
import ./voice/speaker { Speaker }

// The simulated browser has no sound, so a test that uses the real speaker has to run in Chromium.
pub data SilentSpeaker {}

pub SilentSpeaker is Speaker {
  fn play(self, _samples: [F32]) {}
  fn stop(self) {}
}

pub fn last_played() -> List<F32> { Speaker.play.calls[Speaker.play.calls.size - 1].args.samples }

// These are on both sides of each width and height at which the styles change. The narrowest is
// 320 pixels less a scroll bar.
pub const windows = [
  (305, 580), (360, 580), (570, 900), (580, 580), (740, 360), (890, 570), (900, 580), (900, 1000),
]

pub const phone = (360, 740)

pub fn tile(strip: Int, at: Int) -> Text { css("#sound-{strip}-{at}") }

// The pieces on the bench count from 1.
pub fn piece(number: Int) -> Text { css(".block li:nth-child({number})") }
pub fn handle(number: Int) -> Text { css(".block li:nth-child({number}) [aria-label^=Move]") }
pub fn remove_button(number: Int) -> Text { css(".block li:nth-child({number}) .remove") }

// Cuts the run from `first` to `last`, including both.
pub fn snip(tab: BrowserTab, strip: Int, first: Int, last: Int) {
  tab.click(tile(strip, first))
  tab.click(tile(strip, last))
}

// Each piece on the bench, with its sounds run together.
pub fn pieces(tab: BrowserTab) -> List<Text> {
  tab.texts(css(".piece")).map(text => text.replace(" ", ""))
}

pub fn spliced(tab: BrowserTab) -> Text { tab.texts(css(".piece .tile")).join(" ") }
pub fn marked(tab: BrowserTab) -> Text { tab.texts(css(".tile[aria-pressed=true]")).join(" ") }
pub fn pieces_and_par(tab: BrowserTab) -> List<Text> { tab.texts(css(".score dd")) }
pub fn status(tab: BrowserTab) -> Text { tab.texts(css(".bench footer p")).join("") }

// The word or statement that's wanted, or on the free bench, the confession.
pub fn heading(tab: BrowserTab) -> Text { tab.texts(css(".bench h2")).join("") }

pub const statement_field = "Cross-examine the parrot"

pub fn case_tab(charge: Charge) -> Text { css("[role=tab]", showing: charge.title) }
pub fn choose_case(tab: BrowserTab, charge: Charge) { tab.click(case_tab(charge)) }

// How many words each case has, as in "2/8".
pub fn tallies(tab: BrowserTab) -> List<Text> { tab.texts(css("[role=tab] small")) }

pub fn restart_open_case(tab: BrowserTab) {
  tab.click("Start this case again")
  tab.click("Erase the tapes")
}

pub fn ask(tab: BrowserTab, typed: Str) {
  tab.type(statement_field, typed)
  tab.press_in(statement_field, "enter")
}

// What the open question says, or nothing if there isn't one.
pub fn question(tab: BrowserTab) -> Text { tab.texts(css("dialog p")).join(" ") }

pub fn snip_all(tab: BrowserTab, cuts: [Cut]) {
  for cut in cuts { snip(tab, cut.strip, cut.from, cut.to - 1) }
}

pub fn make_statement(tab: BrowserTab, charge: Charge, typed: Str) {
  ask(tab, typed)
  snip_all(tab, asked(charge, typed).solution)
  tab.click("Squawk it")
}

pub fn transcript(tab: BrowserTab) -> List<Text> { tab.texts(css(".statements .wording")) }

// Makes the first `count` words of a case at par, and moves on from each.
pub fn make_words(tab: BrowserTab, charge: Charge, count: Size) {
  for round, cuts in charge.case().solutions[..count] {
    snip_all(tab, cuts)
    tab.click("Squawk it")
    tab.click(if round < 7 { "Next word" } else { "Close the case" })
  }
}
