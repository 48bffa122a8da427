import ../rules/docket { Charge }
import ../rules/fixtures { cut_of, said }
import ../rules/phrase { made_up }
import ../rules/sound { Sound }

fn alone(sound: Sound) -> List<F32> { render(tape.of_denial(made_up([sound]), 0)) }

fn peak(samples: [F32]) -> F64 { samples.map(sample => F64(sample).abs()).max() else 0.0 }

// The energy in a band of frequencies, by a plain Fourier transform.
fn energy(samples: [F32], low: Int, high: Int) -> F64 {
  var total = 0.0
  for hertz in low..high by 20 {
    var real = 0.0, imaginary = 0.0
    for index, sample in samples {
      angle = tau * F64(hertz * index) / 16000.0
      real += F64(sample) * angle.cos()
      imaginary += F64(sample) * angle.sin()
    }

    total += real * real + imaginary * imaginary
  }

  total
}

test "every sound can be heard, and no two are the same" {
  recordings = Sound.all.map(sound => alone(sound))
  for recording in recordings {
    expect peak(recording) > 0.03
    expect recordings.count(other => other == recording) == 1
  }
}

test "ee and ah have their second formants where a listener expects them" {
  expect energy(alone(:ee), 2200, 2700) > 10.0 * energy(alone(:ee), 1100, 1600)
  expect energy(alone(:ah), 1100, 1600) > 10.0 * energy(alone(:ah), 2200, 2700)
}

test "s hisses higher than sh" {
  expect energy(alone(:s), 6000, 6500) > 5.0 * energy(alone(:s), 2800, 3300)
  expect energy(alone(:sh), 2800, 3300) > 5.0 * energy(alone(:sh), 6000, 6500)
}

test "a join is a click and then a gap, even between neighboring sounds" {
  strips = [said("Me.")]
  whole = render(tape.of_splice(strips, [cut_of(0, 0, 2)]))
  spliced = render(tape.of_splice(strips, [cut_of(0, 0, 1), cut_of(0, 1, 2)]))
  join = alone(:m).size
  expect spliced[..join] == whole[..join]
  expect peak(spliced[join..join + 16]) > 0.4
  expect peak(spliced[join + 240..join + 560]) < 0.001
  expect peak(whole[join + 240..join + 560]) > 0.1
}

test "a piece sounds the same whatever it's joined to" {
  strips = [said("Me.")]
  ee = render(tape.of_splice(strips, [cut_of(0, 1, 2)]))
  spliced = render(tape.of_splice(strips, [cut_of(0, 0, 1), cut_of(0, 1, 2)]))
  expect spliced[spliced.size - ee.size..] == ee
}

test "a squawk is loud, and a pause dies away to silence" {
  samples = render([tape.squawk, tape.pause])
  expect peak(samples) > 0.3
  expect peak(samples[samples.size - 16 * 100..]) < 0.001
}

test "every denial lasts as long as its tape, and never clips" {
  for strip, denial in each(Charge.talking, Charge.crackers, Charge.gold).case().denials {
    beats = [tape.squawk] + tape.of_denial(denial, strip)
    samples = render(beats)
    expect samples.size == 16 * beats.sum(beat => beat.ms())
    expect samples.all(sample => sample.abs() < 0.9)
  }
}

type Babble = List<Sound> where 1 <= it.size <= 4

test "any sounds can be joined, and none of them clips" (sounds: Babble) {
  whole = cut_of(0, 0, sounds.size)
  samples = render(tape.of_splice([made_up(sounds)], [whole, whole]))
  expect samples.all(sample => sample.abs() < 0.9)
}
