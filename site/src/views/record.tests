import test_tabs { becomes_true, css, open_tab, wait }
import ../player { SilentSpeaker, heading, last_played, make_words, snip, snip_all }
import ../rules/fixtures { cut_of, first_strips, said }
import ../rules/splice { Cut }
import ../saves { at_word, open_game }
import ../voice/speaker { Speaker }
import ../voice/synthesizer
import ../voice/tape
import ../voice/wav

with test_tabs, Speaker = SilentSpeaker {}

test "the record scores each word, and a word can be improved" {
  tab = open_tab("/")
  expect tab.is_disabled("Play it back") and tab.count(css(".redacted")) == 7
  make_words(tab, :talking, 1)
  for at in [0, 7, 8, 10] { snip(tab, 1, at, at) }
  tab.click("Squawk it")
  tab.click("Next word")
  expect tab.texts(css(".made")) == ["Meet★", "naughty+1"]
  expect tab.texts(css(".total")) == ["6 pieces, par 5"]
  expect tab.count(css(".strip")) == 4

  tab.click("Splice naughty again, 1 over par")
  expect tab.count(css(".strip")) == 3
  snip(tab, 1, 0, 0)
  snip(tab, 1, 7, 8)
  snip(tab, 1, 10, 10)
  tab.click("Squawk it")
  expect tab.texts(css(".made")) == ["Meet★", "naughty★"]
  expect tab.texts(css(".total")) == ["5 pieces, par 5"]
  tab.click("Go to word 3")
  expect heading(tab) == "Polly"
}

test "a worse or a wrong try at an old word costs nothing, even after a reload" {
  tab = open_game(at_word(:talking, 2))
  tab.click("Splice Meet again, at par")
  for at in [9, 10, 8] {
    snip(tab, 1, at, at)
    tab.click("Squawk it")
  }

  expect tab.count(css(".accepted")) == 1
  tab.reload()
  expect tab.texts(css(".made")) == ["Meet★", "naughty★"]
}

test "the confession is played back from the player's own pieces" {
  tab = open_tab("/")
  for at in [9, 10, 8] { snip(tab, 1, at, at) }
  tab.click("Squawk it")
  wait(10s)
  tab.click("Play it back")
  expect tab.texts(css(".bubble .run")) == ["m", "ee", "t"]
}

test "the download is the recording that's played" {
  tab = open_tab("/")
  make_words(tab, :talking, 2)
  tab.click("Play it back")
  tab.click("Download the confession")
  [file] = tab.downloads() else panic("there should be one download")
  expect file.name == "parrot-confession-talking.wav"
  expect file.body == wav.encode(last_played())
}

test "the confession that's played and downloaded has every word, in order" {
  tab = open_tab("/")
  strips = first_strips() + [said("That was the teapot."), said("I am only a houseplant.")]
  words: List<List<Cut>> = [
    [cut_of(1, 9, 11), cut_of(1, 6, 7)],
    [cut_of(1, 0, 1), cut_of(0, 7, 8), cut_of(2, 8, 10)],
    [cut_of(2, 10, 12), cut_of(3, 5, 6), cut_of(1, 5, 6)],
  ]

  for cuts in words {
    snip_all(tab, cuts)
    tab.click("Squawk it")
    tab.click("Next word")
  }

  whole = synthesizer.render(words.flat_map(cuts => tape.of_splice(strips, cuts) + [tape.pause]))
  tab.click("Download the confession")
  expect tab.downloads()[0].body == wav.encode(whole)
  tab.click("Play it back")
  expect last_played() == whole
  for word in ["m ee t", "n aw t ee", "p ah l ee"] {
    expect becomes_true(1s, () => tab.texts(css(".bubble .tile")).join(" ") == word)
  }
}

test "moving on from an old word skips those that have been made" {
  tab = open_tab("/")
  make_words(tab, :talking, 2)
  tab.click("Splice Meet again, at par")
  tab.click("Next word")
  expect heading(tab) == "Polly"
}
