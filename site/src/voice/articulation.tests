// Each sound is rendered, measured, and compared with what phonetics says that it should be.
import ../rules/docket { Charge }
import ../rules/phrase { made_up }
import ./ear { between, length_in_ms, loudness, resonances, share, vowel_resonances }
import ./synthesizer
import ./tape

// The parrot's lowest note has harmonics that are close enough to outline each resonance.
fn say(sounds: [Sound], semitones: F64 = 0.0) -> List<F32> {
  var beats = tape.of_denial(made_up(sounds), 0)
  for edit beat in beats { beat.pitch = (semitones, semitones) }

  synthesizer.render(beats)
}

// The first three formants, brought down from the parrot's throat to a man's.
fn formants(samples: [F32]) -> List<F64> { resonances(samples)[..3].map(hertz => F64(hertz) / 1.1) }

fn start_of(samples: [F32]) -> List<F64> { formants(between(samples, 10, 45)) }

fn end_of(samples: [F32]) -> List<F64> {
  formants(between(samples, length_in_ms(samples) - 35, length_in_ms(samples)))
}

data Vowel { sound: Sound, hertz: List<F64> }

// The averages for American men, after Peterson and Barney (1952).
const plain_vowels: List<Vowel> = [
  Vowel { sound: :ee, hertz: [270.0, 2290.0, 3010.0] },
  Vowel { sound: :i, hertz: [390.0, 1990.0, 2550.0] },
  Vowel { sound: :e, hertz: [530.0, 1840.0, 2480.0] },
  Vowel { sound: :a, hertz: [660.0, 1720.0, 2410.0] },
  Vowel { sound: :ah, hertz: [730.0, 1090.0, 2440.0] },
  Vowel { sound: :aw, hertz: [570.0, 840.0, 2410.0] },
  Vowel { sound: :uu, hertz: [440.0, 1020.0, 2240.0] },
  Vowel { sound: :oo, hertz: [300.0, 870.0, 2240.0] },
  Vowel { sound: :uh, hertz: [640.0, 1190.0, 2390.0] },
  Vowel { sound: :er, hertz: [490.0, 1350.0, 1690.0] },
]

// The plain vowel that's nearest to these formants.
fn heard_as(measured: [F64]) -> Sound {
  var nearest = plain_vowels[0]
  for vowel in plain_vowels {
    if distance(measured, vowel) < distance(measured, nearest) { nearest = vowel }
  }

  nearest.sound
}

fn distance(measured: [F64], vowel: Vowel) -> F64 {
  gaps = List.filled_by(measured.size, at => (measured[at] / vowel.hertz[at]).ln())
  gaps.sum(gap => gap * gap)
}

table glide_of(vowel: Sound) -> (Sound, Sound) {
  :ay  => (:e, :ee)
  :eye => (:ah, :i)
  :oy  => (:aw, :i)
  :oh  => (:aw, :uu)
  :ow  => (:ah, :uu)
  else => (vowel, vowel)
}

test "every vowel starts and ends as itself, or glides between the right two" {
  for vowel in Sound.all.filter(sound => sound.is_vowel) {
    said = say([vowel])
    expect (heard_as(start_of(said)), heard_as(end_of(said))) == glide_of(vowel)
  }
}

test "a plain vowel settles within 15% of the average speaker's formants" {
  for vowel in plain_vowels {
    for at, hertz in end_of(say([vowel.sound])) { expect 0.85 < hertz / vowel.hertz[at] < 1.15 }
  }
}

// The first two formants in the 35 ms before `end`, by a measure that holds on high notes.
fn formants_before(samples: [F32], end: Int) -> List<F64> {
  vowel_resonances(between(samples, end - 35, end)).map(hertz => F64(hertz) / 1.1)
}

// tape.tests keeps the denials within these notes.
test "on every note, each vowel starts and ends within 7% of where it does on the lowest" {
  set_time_limit(120s)
  vowels = Sound.all.filter(sound => sound.is_vowel)
  vowel = vowels[each(0..vowels.size)]
  lowest = say([vowel])
  for end in [45, length_in_ms(lowest)] {
    wanted = formants_before(lowest, end)
    for note in 1..=15 {
      for at, hertz in formants_before(say([vowel], semitones: F64(note)), end) {
        expect 0.93 < hertz / wanted[at] < 1.07
      }
    }
  }
}

// Each plain vowel of a denial, measured in its place, just before it leans toward the next sound.
fn vowels_in(charge: Charge, strip: Size) -> List<Vowel> {
  beats = tape.of_denial(charge.case().denials[strip], strip)
  samples = synthesizer.render(beats)
  var found = List<Vowel>(), end = 0
  for beat in beats {
    end += beat.ms()
    if beat.cue is :speech(sound, _) and plain_vowels.any(vowel => vowel.sound == sound) {
      found.push(Vowel { sound, hertz: formants_before(samples, end - 25) })
    }
  }

  found
}

test "every plain vowel of every denial is itself, on its own notes" {
  set_time_limit(120s)
  charge = each(Charge.talking, Charge.crackers, Charge.gold)
  for strip in 0..charge.case().denials.size {
    for vowel in vowels_in(charge, strip) { expect heard_as(vowel.hertz) == vowel.sound }
  }
}

test "the vowel of thing, which starts 10.2 semitones up, is i and not e or a" {
  beats = tape.of_denial(Charge.gold.case().denials[8], 8)
  expect beats[beats.size - 2].pitch.0.to_fixed(1) == "10.2"
  vowel = vowels_in(:gold, 8).last() else panic("the denial has vowels")
  expect (vowel.sound, heard_as(vowel.hertz)) == (:i, :i)
}

// Names the consonants whose recordings pass a test.
fn consonants_that(passes: fn([F32]) -> Bool) -> Text {
  found = Sound.all.filter(sound => not sound.is_vowel and passes(say([sound])))
  found.map(sound => sound.name).join(" ")
}

test "just the voiceless consonants lack a low buzz" {
  expect consonants_that(said => share(said, 0, 500) < 0.2) == "ch f h k p s sh t th"
}

fn has_closure(said: [F32]) -> Bool {
  1.5 * loudness(between(said, 15, 55)) < loudness(between(said, 60, length_in_ms(said)))
}

test "just the stops and the affricates start with the mouth shut" {
  expect consonants_that(said => has_closure(said)) == "b ch d g j k p t"
}

test "just the nasals are a steady hum" {
  expect consonants_that(said => not has_closure(said) and share(said, 0, 500) > 0.96) == "m n ng"
}

// Where the strongest band above the voice's own begins, in hertz.
fn hiss_band(samples: [F32]) -> Int {
  edges = [1400, 2400, 4000, 5400, 8000]
  shares = List.filled_by(4, at => share(samples, edges[at], edges[at + 1]))
  edges[shares.find_where(it => it == shares.max()) else panic("one band is the strongest")]
}

test "a hiss is higher at the teeth than behind the gums" {
  for sound in [Sound.s, :z, :th, :dh] { expect hiss_band(say([sound])) == 5400 }
  for sound in [Sound.sh, :zh, :ch, :j] { expect hiss_band(say([sound])) == 2400 }
}

test "f and th are faint beside s, and f is the lower" {
  for sound in [Sound.f, :th] { expect 2.0 * loudness(say([sound])) < loudness(say([:s])) }
  expect hiss_band(say([:f])) < hiss_band(say([:th]))
}

test "t and d burst high, and the other stops low" {
  for sound in [Sound.t, :d, :p, :b, :k, :g] {
    burst = between(say([sound, :uh]), 55, 75)
    expect hiss_band(burst) == if sound is :t | :d { 4000 } else { 1400 }
  }
}

// The second formant as the mouth opens into a vowel, which tells a listener where it was closed.
fn release_of(sound: Sound) -> F64 {
  length = length_in_ms(say([sound]))
  formants(between(say([sound, :uh]), length - 4, length + 20))[1]
}

const front_to_back: List<List<Sound>> = [
  [:p, :t, :k],
  [:b, :d, :g],
  [:m, :n, :ng],
  [:f, :th, :s, :sh],
  [:v, :dh, :z, :zh],
]

test "the further back a consonant is made, the higher its release" {
  for row in front_to_back {
    for at in 1..row.size { expect release_of(row[at - 1]) + 40.0 < release_of(row[at]) }
  }
}

test "w, y, r and l each have their telltale formant" {
  expect end_of(say([:w]))[1] < 800.0
  expect heard_as(end_of(say([:y]))) == :ee
  expect end_of(say([:r]))[2] < 1700.0
  expect end_of(say([:l]))[1] < 1300.0 and end_of(say([:l]))[2] > 2600.0
}

test "h is a whisper of the vowel after it" {
  for vowel in [Sound.ee, :a, :aw] {
    expect heard_as(formants(between(say([:h, vowel]), 0, 80))) == vowel
  }
}
