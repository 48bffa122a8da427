import test_tabs { css, open_tab }
import ../player {
  SilentSpeaker, ask, choose_case, last_played, make_statement, pieces, pieces_and_par, snip_all,
  spliced, status, tallies, transcript,
}
import ../rules/docket { Charge }
import ../rules/fixtures { asked, cut_of, lawyer_in_five, lawyer_in_three, sound_by_sound }
import ../rules/splice { Cut }
import ../saves { closed, open_game, with_splices }
import ../voice/speaker { Speaker }
import ../voice/synthesizer
import ../voice/tape
import ../voice/wav

with test_tabs, Speaker = SilentSpeaker {}

test "a statement keeps its best splice, which is played and downloaded with its joins" {
  set_time_limit(120s)
  tab = open_game(closed(:talking))
  expect tab.is_visible("No statements yet.")
  ask(tab, "  i LOVE my  lawyer! ")
  for (cuts, score) in [(lawyer_in_five, "+2"), (lawyer_in_three, "★"), (lawyer_in_five, "★")] {
    expect (spliced(tab), pieces_and_par(tab)) == ("", ["0", "3"])
    snip_all(tab, cuts)
    tab.click("Squawk it")
    expect tab.count(css(".accepted")) == 1 and transcript(tab) == ["i LOVE my lawyer!{score}"]
    tab.click("Try again: i LOVE my lawyer!")
  }

  tab.reload()
  expect transcript(tab) == ["i LOVE my lawyer!★"]
  beats = tape.of_splice(Charge.talking.case().denials, lawyer_in_three)
  expect beats.count(beat => beat.cue is :join) == 2
  tab.click("Play: i LOVE my lawyer!")
  expect last_played() == synthesizer.render(beats + [tape.pause])
  tab.click("Download: i LOVE my lawyer!")
  [file] = tab.downloads() else panic("there should be one download")
  expect file.name == "parrot-talking-i-love-my-lawyer.wav"
  expect file.body == wav.encode(last_played())

  expect tallies(tab) == ["8/8", "8/8", "8/8"]
  expect tab.count(css(".strip")) == 10 and tab.texts(css(".total")) == ["16 pieces, par 16"]
  tab.click("Drop the request")
  expect tab.texts(css(".stamp")) == ["Guilty ★"]
  choose_case(tab, :gold)
  expect transcript(tab) == []
}

test "statements that sound the same are one entry, and one is struck out only on a yes" {
  set_time_limit(120s)
  tab = open_game(closed(:gold))
  make_statement(tab, :gold, "good night")
  expect pieces(tab) == ["g", "uudn", "eyet"]
  make_statement(tab, :gold, "ten ten")
  ask(tab, "good knight")
  snip_all(tab, sound_by_sound(asked(:gold, "good knight")))
  tab.click("Squawk it")
  expect status(tab) == "On the record, in 6 pieces! It can be done in 3."
  expect transcript(tab) == ["ten ten★", "good night★"]

  tab.click("Strike out: ten ten")
  tab.click("Cancel")
  expect transcript(tab) == ["ten ten★", "good night★"]
  tab.click("Strike out: ten ten")
  tab.click("Strike it out")
  expect transcript(tab) == ["good night★"] and tab.count(css(".accepted")) == 1
  tab.reload()
  expect transcript(tab) == ["good night★"]
}

test "a success that's been struck out, in any tab, is no longer announced" {
  tab = open_game(closed(:gold))
  make_statement(tab, :gold, "ten")
  striker = if each(true, false) { tab } else { open_tab("/") }
  striker.click("Strike out: ten")
  striker.click("Strike it out")
  expect (transcript(tab), status(tab)) == ([], "That looks incriminating. Squawk it!")
}

test "a statement that sounds like a word of the confession leaves that word's splice alone" {
  set_time_limit(120s)
  uh_h_oy: List<Cut> = [cut_of(0, 3, 4), cut_of(0, 4, 5), cut_of(1, 6, 7)]
  tab = open_game(with_splices(:gold, [uh_h_oy] + Charge.gold.case().solutions[1..]))
  words = tab.stored(:local, "progress")
  expect tab.texts(css(".total")) == ["19 pieces, par 18"]

  // These are on the word's own two strips, so they'd be its best splice if they were saved as it.
  ask(tab, "ahoy")
  snip_all(tab, [cut_of(0, 3, 5), cut_of(1, 6, 7)])
  tab.click("Squawk it")
  expect spliced(tab) == "uh h oy"
  tab.click("Drop the request")
  for _ in 0..2 {
    expect transcript(tab) == ["ahoy★"] and tab.texts(css(".made"))[0] == "Ahoy!+1"
    expect tab.texts(css(".total")) == ["19 pieces, par 18"]
    expect tab.texts(css(".stamp")) == ["Guilty"] and tab.stored(:local, "progress") == words
    tab.reload()
  }
}
