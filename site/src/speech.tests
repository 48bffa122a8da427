import test_tabs { css, open_tab, wait }
import ./player { SilentSpeaker, choose_case, last_played, restart_open_case, snip, snip_all }
import ./rules/docket { Charge }
import ./rules/fixtures { cut_of, first_strips, said }
import ./saves { at_word, open_game }
import ./voice/lines { outcry }
import ./voice/synthesizer

test "the speaker is sent the splice that's on the bench"
    with test_tabs, Speaker = SilentSpeaker {} {
  tab = open_tab("/")
  expect Speaker.play.calls.is_empty()
  snip(tab, 1, 0, 1)
  snip(tab, 0, 6, 8)
  tab.click("Squawk it")
  beats = tape.of_splice(first_strips(), [cut_of(1, 0, 2), cut_of(0, 6, 9)])
  expect last_played() == synthesizer.render(beats + [tape.pause])
}

test "a piece is played as it's cut" with test_tabs, Speaker = SilentSpeaker {} {
  tab = open_tab("/")
  snip(tab, 1, 0, 1)
  snip(tab, 0, 6, 8)
  beats = tape.of_splice(first_strips(), [cut_of(0, 6, 9)])
  expect last_played() == synthesizer.render(beats + [tape.pause])
}

test "a success is followed by a squawk and the new denial"
    with test_tabs, Speaker = SilentSpeaker {} {
  tab = open_tab("/")
  snip(tab, 1, 9, 10)
  snip(tab, 0, 5, 5)
  tab.click("Squawk it")
  word = tape.of_splice(first_strips(), [cut_of(1, 9, 11), cut_of(0, 5, 6)])
  retort = tape.of_denial(said("That was the teapot."), 2)
  expect last_played()
    == synthesizer.render(word + [tape.pause] + outcry.beats + retort + [tape.pause])
}

test "closing a case plays the whole confession, a squawk and the last denial"
    with test_tabs, Speaker = SilentSpeaker {} {
  set_time_limit(120s)
  case = Charge.talking.case()
  tab = open_game(at_word(:talking, 7))
  snip_all(tab, case.solutions[7])
  tab.click("Squawk it")
  tab.click("Close the case")
  words = case.solutions.flat_map(cuts => tape.of_splice(case.denials, cuts) + [tape.pause])
  retort = tape.of_denial(said("I do not speak English, and I resent your appalling grammar!"), 9)
  expect last_played()
    == synthesizer.render(words + [tape.pause, tape.squawk, tape.pause] + retort + [tape.pause])
}

test "an exhibit's button plays that denial" with test_tabs, Speaker = SilentSpeaker {} {
  tab = open_tab("/")
  tab.click("Play exhibit B")
  expect last_played()
    == synthesizer.render(tape.of_denial(said("Nobody taught me."), 1) + [tape.pause])
}

test "leaving a case or starting it again stops the voice"
    with test_tabs, Speaker = SilentSpeaker {} {
  tab = open_game(at_word(:talking, 1))
  tab.click("Play exhibit C")
  expect tab.count(css(".sounding")) == 1
  if each(true, false) { choose_case(tab, :gold) } else { restart_open_case(tab) }

  expect Speaker.stop.calls.size == 1
  wait(300ms)
  expect tab.count(css(".sounding")) == 0
}

test "each sound lights up as it's spoken" with test_tabs {
  tab = open_tab("/")
  tab.click("Play exhibit A")
  expect tab.texts(css(".bubble")) == ["I cannot talk."]
  expect tab.texts(css(".sounding")) == ["eye"]
  wait(400ms)
  expect tab.texts(css(".sounding")) == ["a"]
  wait(2s)
  expect tab.count(css(".sounding")) == 0
}

test "the beak opens for a vowel, and shuts afterward" with test_tabs, Speaker = SilentSpeaker {} {
  tab = open_tab("/")
  shut = tab.attribute(css(".jaw"), "style")
  tab.click("Play exhibit A")
  expect tab.attribute(css(".jaw"), "style") != shut
  wait(3s)
  expect tab.attribute(css(".jaw"), "style") == shut
}

test "a new line interrupts the last" with test_tabs {
  tab = open_tab("/")
  tab.click("Play exhibit A")
  tab.click("Play exhibit B")
  wait(180ms)
  expect tab.texts(css(".sounding")) == ["oh"]
}

test "a real browser plays the voice without complaint" with test_tabs {
  tab = open_tab("/")

  // Asking about layout moves the test to Chromium.
  expect tab.bounding_box(css(".bubble")).width > 0.0
  tab.click("Play exhibit B")
  tab.click("Play exhibit A")
  expect tab.texts(css(".sounding")) == ["eye"]
  expect tab.browser_messages().is_empty()
}

test "muting stops the voice, and lasts" with test_tabs, Speaker = SilentSpeaker {} {
  tab = open_tab("/")
  tab.click("Play exhibit A")
  tab.click("Turn the sound off")
  expect Speaker.stop.calls.size == 1
  tab.reload()
  tab.click("Play exhibit A")
  expect Speaker.play.calls.size == 1
  tab.click("Turn the sound on")
  tab.click("Play exhibit A")
  expect Speaker.play.calls.size == 2
}

test "muting in one tab stops the voice in another" with test_tabs, Speaker = SilentSpeaker {} {
  (first, second) = (open_tab("/"), open_tab("/"))
  first.click("Play exhibit A")
  second.click("Turn the sound off")
  expect first.is_visible("Turn the sound on")

  // Each tab stops its own speaker.
  expect Speaker.stop.calls.size == 2
}
