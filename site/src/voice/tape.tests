import ../rules/docket { Charge }
import ../rules/fixtures { cut_of, first_strips, said }

fn outline(beats: [Beat]) -> Text {
  names = beats.map(beat => match beat.cue {
    :speech(sound, _) => sound.name
    :join => "|"
    :pause => "_"
    :squawk => "!"
  })

  names.join(" ")
}

expect outline(of_denial(said("No, not me."), 0)) == "n oh _ n ah t m ee"
expect outline(of_splice(first_strips(), [cut_of(1, 9, 11), cut_of(0, 5, 6)])) == "m ee | t"
expect outline(of_splice(first_strips(), [])) == ""

test "a piece is spoken just as it was in its denial" {
  strips = first_strips()
  expect of_splice(strips, [cut_of(1, 4, 8)]) == of_denial(strips[1], 1)[4..8]
}

// Much above 300 hertz, the buzz would pass the first formant of ee and oo, and blur them.
test "no denial is too shrill to carry its vowels" {
  for strip, denial in each(Charge.talking, Charge.crackers, Charge.gold).case().denials {
    for beat in of_denial(denial, strip) { expect 0.0 <= beat.pitch.1 <= beat.pitch.0 <= 15.0 }
  }
}
