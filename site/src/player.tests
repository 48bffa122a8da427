// What a player does and sees, for the page tests to share.
import test_tabs { BrowserTab, css }

pub fn tile(strip: Int, at: Int) -> Text { css("#sound-{strip}-{at}") }

// Cuts the run from `first` to `last`, including both.
pub fn snip(tab: BrowserTab, strip: Int, first: Int, last: Int) {
  tab.click(tile(strip, first))
  tab.click(tile(strip, last))
}

pub fn spliced(tab: BrowserTab) -> Text { tab.texts(css(".piece .tile")).join(" ") }
pub fn marked(tab: BrowserTab) -> Text { tab.texts(css(".tile[aria-pressed=true]")).join(" ") }
pub fn pieces_and_par(tab: BrowserTab) -> List<Text> { tab.texts(css(".score dd")) }
