import test_tabs { css, wait }
import ../player { SilentSpeaker, pieces_and_par, snip_all, spliced }
import ../rules/docket { Charge }
import ../saves { at_word, open_game }
import ../voice/speaker { Speaker }

with test_tabs, Speaker = SilentSpeaker {}

fn names(sounds: [Sound]) -> Text { sounds.map(sound => sound.name).join(" ") }

test "every word is shown with its own sounds, strips and par, and earns the next denial" {
  set_time_limit(120s)
  charge = each(Charge.talking, Charge.crackers, Charge.gold)
  case = charge.case()
  tab = open_game(at_word(charge, 0))
  tab.click("Turn the sound off")
  for round, word in case.words {
    earned = case.denials[..round + 2].reversed()
    expect tab.texts(css(".strip .tile")).join(" ") == names(earned.flat_map(strip => strip.sounds))
    expect tab.texts(css(".wanted b")).join(" ") == names(word.sounds)
    expect pieces_and_par(tab) == ["0", "{case.par(round)}"]
    expect tab.texts(css(".bubble")) == [earned[0].text]

    snip_all(tab, case.solutions[round])
    expect spliced(tab) == names(word.sounds)
    tab.click("Squawk it")
    wait(15s)
    expect tab.texts(css(".bubble")) == [case.denials[round + 2].text]
    tab.press("n")
  }
}
