import test_tabs { css, open_tab, wait }
import ../player { SilentSpeaker, make_words, request, snip }
import ../voice/speaker { Speaker }

with test_tabs, Speaker = SilentSpeaker {}

test "the record scores each word, and a word can be improved" {
  tab = open_tab("/")
  expect tab.is_disabled("Play it back") and tab.count(css(".redacted")) == 7
  make_words(tab, :talking, 1)
  for at in [0, 7, 8, 10] { snip(tab, 1, at, at) }
  tab.click("Squawk it")
  tab.click("Next word")
  expect tab.texts(css(".made")) == ["Meet★", "naughty+1"]
  expect tab.texts(css(".total")) == ["6 pieces, par 5"]
  expect tab.count(css(".strip")) == 4

  tab.click("Splice naughty again, 1 over par")
  expect tab.count(css(".strip")) == 3
  snip(tab, 1, 0, 0)
  snip(tab, 1, 7, 8)
  snip(tab, 1, 10, 10)
  tab.click("Squawk it")
  expect tab.texts(css(".made")) == ["Meet★", "naughty★"]
  expect tab.texts(css(".total")) == ["5 pieces, par 5"]
  tab.click("Go to word 3")
  expect request(tab) == "Polly"
}

test "the confession is played back from the player's own pieces" {
  tab = open_tab("/")
  for at in [9, 10, 8] { snip(tab, 1, at, at) }
  tab.click("Squawk it")
  wait(10s)
  tab.click("Play it back")
  expect tab.texts(css(".bubble .run")) == ["m", "ee", "t"]
}

test "the download is the recording that's played" {
  tab = open_tab("/")
  make_words(tab, :talking, 2)
  tab.click("Play it back")
  tab.click("Download the confession")
  [file] = tab.downloads() else panic("there should be one download")
  expect file.name == "parrot-confession-talking.wav"
  expect file.body == wav.encode(Speaker.play.calls[Speaker.play.calls.size - 1].args.samples)
}

test "moving on from an old word skips those that have been made" {
  tab = open_tab("/")
  make_words(tab, :talking, 2)
  tab.click("Splice Meet again, at par")
  tab.click("Next word")
  expect request(tab) == "Polly"
}
