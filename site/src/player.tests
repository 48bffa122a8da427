// What a player does and sees, for the page tests to share.
import test_tabs { BrowserTab, css }
import ./rules/docket { Charge }
import ./voice/speaker { Speaker }

// The simulated browser has no sound, so a test that uses the real speaker has to run in Chromium.
pub data SilentSpeaker {}

pub SilentSpeaker is Speaker {
  fn play(self, _samples: [F32]) {}
  fn stop(self) {}
}

pub fn tile(strip: Int, at: Int) -> Text { css("#sound-{strip}-{at}") }

// Cuts the run from `first` to `last`, including both.
pub fn snip(tab: BrowserTab, strip: Int, first: Int, last: Int) {
  tab.click(tile(strip, first))
  tab.click(tile(strip, last))
}

pub fn spliced(tab: BrowserTab) -> Text { tab.texts(css(".piece .tile")).join(" ") }
pub fn marked(tab: BrowserTab) -> Text { tab.texts(css(".tile[aria-pressed=true]")).join(" ") }
pub fn pieces_and_par(tab: BrowserTab) -> List<Text> { tab.texts(css(".score dd")) }
pub fn status(tab: BrowserTab) -> Text { tab.texts(css(".bench footer p")).join("") }
pub fn request(tab: BrowserTab) -> Text { tab.texts(css(".bench h2")).join("") }

// Makes the first `count` words of a case at par, and moves on from each.
pub fn make_words(tab: BrowserTab, charge: Charge, count: Size) {
  for round, cuts in charge.case().solutions[..count] {
    for cut in cuts { snip(tab, cut.strip, cut.from, cut.to - 1) }
    tab.click("Squawk it")
    tab.click(if round < 7 { "Next word" } else { "Close the case" })
  }
}
