import ../rules/docket { Charge }
import ../rules/fixtures { cut_of, said }
import ../rules/phrase { made_up }
import ../rules/sound { Sound }
import ./ear { between, pitch }

fn alone(sound: Sound) -> List<F32> { render(tape.of_denial(made_up([sound]), 0)) }

fn peak(samples: [F32]) -> F64 { samples.map(sample => F64(sample).abs()).max() else 0.0 }

// The energy in a band of frequencies, by a plain Fourier transform.
fn energy(samples: [F32], low: Int, high: Int) -> F64 {
  var total = 0.0
  for hertz in low..high by 20 {
    var real = 0.0, imaginary = 0.0
    for index, sample in samples {
      angle = tau * F64(hertz * index) / 16000.0
      real += F64(sample) * angle.cos()
      imaginary += F64(sample) * angle.sin()
    }

    total += real * real + imaginary * imaginary
  }

  total
}

test "every sound can be heard, and no two are the same" {
  recordings = Sound.all.map(sound => alone(sound))
  for recording in recordings {
    expect peak(recording) > 0.03
    expect recordings.count(other => other == recording) == 1
  }
}

test "ee and ah have their second formants where a listener expects them" {
  expect energy(alone(:ee), 2200, 2700) > 10.0 * energy(alone(:ee), 1100, 1600)
  expect energy(alone(:ah), 1100, 1600) > 10.0 * energy(alone(:ah), 2200, 2700)
}

test "s hisses higher than sh" {
  expect energy(alone(:s), 6000, 6500) > 5.0 * energy(alone(:s), 2800, 3300)
  expect energy(alone(:sh), 2800, 3300) > 5.0 * energy(alone(:sh), 6000, 6500)
}

test "a join is a click and then a gap, even between neighboring sounds" {
  strips = [said("Me.")]
  whole = render(tape.of_splice(strips, [cut_of(0, 0, 2)]))
  spliced = render(tape.of_splice(strips, [cut_of(0, 0, 1), cut_of(0, 1, 2)]))
  join = alone(:m).size
  expect spliced[..join] == whole[..join]
  expect peak(spliced[join..join + 16]) > 0.4
  expect peak(spliced[join + 240..join + 560]) < 0.001
  expect peak(whole[join + 240..join + 560]) > 0.1
}

test "a piece sounds the same whatever it's joined to" {
  strips = [said("Me.")]
  ee = render(tape.of_splice(strips, [cut_of(0, 1, 2)]))
  spliced = render(tape.of_splice(strips, [cut_of(0, 0, 1), cut_of(0, 1, 2)]))
  expect spliced[spliced.size - ee.size..] == ee
}

test "a squawk is loud, and a pause dies away to silence" {
  samples = render([tape.squawk, tape.pause])
  expect peak(samples) > 0.3
  expect peak(samples[samples.size - 16 * 100..]) < 0.001
}

test "every denial lasts as long as its tape, and never clips" {
  for strip, denial in each(Charge.talking, Charge.crackers, Charge.gold).case().denials {
    beats = [tape.squawk] + tape.of_denial(denial, strip)
    samples = render(beats)
    expect samples.size == 16 * beats.sum(beat => beat.ms())
    expect samples.all(sample => sample.abs() < 0.9)
  }
}

test "the buzz of the first denial's I falls from about 167 hertz to about 140" {
  beats = tape.of_denial(Charge.talking.case().denials[0], 0)
  (samples, end) = (render(beats), beats[0].ms())
  expect 163.0 < pitch(between(samples, 0, 25)) < 171.0
  expect 137.0 < pitch(between(samples, end - 25, end)) < 143.0
}

// Measures the buzz for 30 ms from `start`, and says how many semitones it is from the beat's note.
fn mistuning(samples: [F32], beat: Beat, start: Int) -> F64 {
  (first, last) = beat.pitch
  wanted = first + (last - first) * F64(start + 15) / F64(beat.ms())
  (12.0 * (pitch(between(samples, start, start + 30)) / 125.0).log2() - wanted).abs()
}

test "in every denial, splice and squawk, the buzz is within half a semitone of its tape's note" {
  set_time_limit(120s)
  case = each(Charge.talking, Charge.crackers, Charge.gold).case()
  var beats: List<Beat> = [tape.squawk, tape.pause]
  for strip, denial in case.denials { beats += tape.of_denial(denial, strip) + [tape.pause] }
  for cuts in case.solutions { beats += tape.of_splice(case.denials, cuts) + [tape.pause] }

  samples = render(beats)
  var start = 0
  for beat in beats {
    said = between(samples, start, start + beat.ms())
    start += beat.ms()

    // The other sounds have no buzz, or one that's too faint to measure under their hiss.
    if beat.phases.any(phase => phase.buzz == 0.0 or phase.hiss is not none) { continue }

    // In the first and last 25 ms the formants are moving fast, which bends the wave's period.
    expect mistuning(said, beat, 25) < 0.5 and mistuning(said, beat, beat.ms() - 55) < 0.5
  }
}

type Babble = List<Sound> where 1 <= it.size <= 4

test "any sounds can be joined, and none of them clips" (sounds: Babble) {
  whole = cut_of(0, 0, sounds.size)
  samples = render(tape.of_splice([made_up(sounds)], [whole, whole]))
  expect samples.all(sample => sample.abs() < 0.9)
}
