// Measures a recording as a phonetician would. It shares no code or figure with the voice.
import math { tau }

const rate = 16000.0
const poles = 18

// The part of a recording from one millisecond to another.
pub fn between(samples: [F32], from: Int, to: Int) -> [F32] { samples[16 * from..16 * to] }

pub fn length_in_ms(samples: [F32]) -> Int { samples.size / 16 }

pub fn loudness(samples: [F32]) -> F64 {
  (samples.sum(sample => F64(sample) * F64(sample)) / F64(samples.size)).sqrt()
}

// The note of a buzz, from 100 to 1,600 hertz. Its period is the shortest delay at which the wave
// nearly repeats, since a croaky voice repeats best after two.
pub fn pitch(samples: [F32]) -> F64 {
  // Muffling it keeps a formant from passing for the note.
  var wave: List<F64> = [0.0]
  for at, sample in samples { wave.push(0.9 * wave[at] + F64(sample)) }

  scores = List.filled_by(162, lag => likeness(wave[..wave.size - lag], wave[lag..]))
  lags = List.filled_by(151, at => 10 + at)
  peaks = lags.filter(lag => scores[lag] > max(scores[lag - 1], scores[lag + 1]))
  period = peaks.first_where(lag => peaks.all(other => scores[lag] > 0.85 * scores[other]))
    else panic("there's no buzz")

  // The true peak is between two samples, at the top of a parabola through these three.
  (before, top, after) = (scores[period - 1], scores[period], scores[period + 1])
  rate / (F64(period) + 0.5 * (before - after) / (before - 2.0 * top + after))
}

fn likeness(first: [F64], second: [F64]) -> F64 {
  dot(first, second) / (dot(first, first) * dot(second, second)).sqrt()
}

fn dot(first: [F64], second: [F64]) -> F64 {
  var total = 0.0
  for at, value in first { total += value * second[at] }

  total
}

// The resonances, lowest first, in hertz. This suits a whisper or a low note. A high note has so
// few harmonics that each resonance is drawn toward the nearest.
pub fn resonances(samples: [F32]) -> List<Int> { tones_of(predictor(autocorrelation(samples))) }

// A vowel's two lowest resonances, in hertz, on any note. The third can be lost in a voice's rasp.
pub fn vowel_resonances(samples: [F32]) -> List<Int> {
  // A gentler bend is a swell over 400 hertz wide, which is no formant.
  tones_of(ringing_predictor(samples), least_bend: 1.005)[..2]
}

// Where the spectrum bends most sharply, since two tones that are close make only one peak.
fn tones_of(weights: [F64], least_bend: F64 = 1.0) -> List<Int> {
  levels = envelope(weights)
  var found = List<Int>()
  for at in 2..levels.size - 2 {
    if bend(levels, at) > max(least_bend, max(bend(levels, at - 1), bend(levels, at + 1))) {
      found.push(10 * at)
    }
  }

  found
}

fn bend(levels: [F64], at: Int) -> F64 {
  levels[at] * levels[at] / (levels[at - 1] * levels[at + 1])
}

// The share of the energy that's in a band of frequencies.
pub fn share(samples: [F32], low: Int, high: Int) -> F64 {
  levels = envelope(predictor(autocorrelation(samples)))
  levels[low / 10..high / 10].sum() / levels.sum()
}

// The outline of the spectrum, at every 10 hertz, by linear prediction.
fn envelope(weights: [F64]) -> List<F64> {
  List.filled_by(800, step => {
    var real = 0.0, imaginary = 0.0
    for lag, weight in weights {
      angle = tau * F64(10 * step * lag) / rate
      real += weight * angle.cos()
      imaginary += weight * angle.sin()
    }

    1.0 / (real * real + imaginary * imaginary)
  })
}

fn autocorrelation(samples: [F32]) -> List<F64> {
  faded = List.filled_by(samples.size, at => {
    F64(samples[at]) * (1.0 - (tau * F64(at) / F64(samples.size)).cos())
  })

  List.filled_by(poles + 1, lag => {
    var total = 0.0
    for at in lag..faded.size { total += faded[at] * faded[at - lag] }

    total
  })
}

// The Levinson-Durbin recursion.
fn predictor(correlation: [F64]) -> List<F64> {
  var weights: List<F64> = [1.0], error = correlation[0]
  for order in 1..=poles {
    var missed = 0.0
    for lag, weight in weights { missed += weight * correlation[order - lag] }

    reflection = -missed / error
    padded = weights + [0.0]
    weights = List.filled_by(order + 1, lag => padded[lag] + reflection * padded[order - lag])
    error *= 1.0 - reflection * reflection
  }

  weights
}

// Between the pulses of a buzz, a mouth rings at its own tones, whatever the note. So this is
// fitted again and again, with less trust in the moments that it missed, which are the pulses.
fn ringing_predictor(samples: [F32]) -> List<F64> {
  // The wave's slope has sharper pulses than the wave, and an even push between them.
  slope = List.filled_by(samples.size - 1, at => F64(samples[at + 1]) - F64(samples[at]))
  wanted = slope[poles..]
  var clues = List<List<F64>>(), trust = List.filled(wanted.size, 1.0), shares = List<F64>()
  for lag in 1..=poles { clues.push(slope[poles - lag..slope.size - lag]) }
  clues.push(List.filled(wanted.size, 1.0))
  for _ in 0..6 {
    shares = least_squares(clues, wanted, trust)
    var misses = wanted.map(value => -value)
    for index, clue in clues {
      for at, value in clue { misses[at] += shares[index] * value }
    }

    median = misses.map(miss => miss * miss).sorted()[misses.size / 2]
    trust = misses.map(miss => 1.0 / (4.0 * median + miss * miss))
  }

  [1.0] + shares[..poles].map(it => -it)
}

// How much of each clue adds up to `wanted` most nearly, by Gauss-Jordan elimination.
fn least_squares(clues: [List<F64>], wanted: [F64], trust: [F64]) -> List<F64> {
  var rows = clues.map(clue => {
    trusted = List.filled_by(clue.size, at => clue[at] * trust[at])
    clues.map(other => dot(trusted, other)) + [dot(trusted, wanted)]
  })

  for step in 0..rows.size {
    pivot = rows[step].map(it => it / rows[step][step])
    rows = rows.map(row => List.filled_by(row.size, at => row[at] - row[step] * pivot[at]))
    rows[step] = pivot
  }

  rows.map(row => row[clues.size])
}

test "the ear finds three tones in a little noise" {
  tones = List.filled_by(800, at => {
    wave = [400.0, 1500.0, 2600.0].sum(hertz => (tau * hertz * F64(at) / rate).sin())
    F32(wave + F64(at * at * 7919 % 1009) / 10000.0)
  })

  expect resonances(tones)[..3] == [400, 1500, 2600]
}

// A vowel that owes nothing to the synthesizer: these tones are struck once a period, and die away.
fn struck(tones: [F64], note: F64) -> List<F32> {
  List.filled_by(560, at => {
    var wave = F64(at * at * 7919 % 1009) / 1000000.0
    for earlier in 0..8 {
      seconds = ((F64(at) / rate * note).floor_mod(1.0) + F64(earlier)) / note
      wave += (-300.0 * seconds).exp()
        * tones.sum(hertz => 100.0 / hertz * (tau * hertz * seconds).sin())
    }

    F32(wave)
  })
}

test "the ear finds a buzz's note, and isn't misled by its formants" {
  for note in 110..=600 by 10 {
    for tones in [[320.0, 2500.0, 3300.0], [800.0, 1200.0, 2700.0]] {
      expect 0.995 < pitch(struck(tones, F64(note))) / F64(note) < 1.005
    }
  }
}

test "the ear finds a vowel's two lowest resonances on any note, where its outline misleads" {
  for tones in [[320.0, 2500.0, 3300.0], [500.0, 1000.0, 2600.0], [800.0, 1200.0, 2700.0]] {
    var outline_error = 0.0
    for note in 120..=300 by 10 {
      // A mouth has a resonance in about each 1,000 hertz, and the ear has poles for that many.
      vowel = struck(tones + [4000.0, 5000.0, 6000.0, 7000.0], F64(note))
      for at, hertz in vowel_resonances(vowel) { expect 0.98 <= F64(hertz) / tones[at] <= 1.02 }
      outline_error = max(outline_error, (F64(resonances(vowel)[0]) / tones[0] - 1.0).abs())
    }

    expect outline_error > 0.1
  }
}
