// How each speech sound is made. The figures follow the usual ones for formant synthesis.
import ../rules/sound { Sound }

// The three lowest resonances of the mouth, in hertz. They're what tells one vowel from another.
pub type Formants = (F64, F64, F64)

// A band of noise, made where the mouth is nearly closed.
pub data Hiss { hertz: F64, width: F64, level: F64 }

// A stretch of time in which the voice heads for one posture. `buzz` and `breath` are the levels of
// the two sounds that the throat makes. `muffle` damps the upper formants, as the nose does.
pub data Phase {
  ms: u16,
  formants: Formants = relaxed,
  buzz: F64 = 0.0,
  breath: F64 = 0.0,
  hiss: Hiss? = none,
  muffle: F64 = 0.0,
}

pub const relaxed: Formants = (500.0, 1500.0, 2500.0)

type Manner = vowel(ms: u16) | glide | nasal | aspirate | fricative | stop | affricate

// A sound leans toward the one after it, which is much of what makes consonants clear.
pub fn phases(sound: Sound, next: Sound?) -> List<Phase> {
  formants = formants_at_start(sound)
  ahead = next.map(it => formants_at_start(it)) else formants_at_end(sound)
  hiss = hiss_of(sound, ahead)
  buzz = if is_voiceless(sound) { 0.0 } else { 0.4 }
  closure = Phase { ms: 60, formants, buzz: buzz / 2.0, muffle: 1.0 }

  match manner(sound) {
    :vowel(ms) => vowel_phases(sound, ms, ahead)
    :glide => [Phase { ms: 85, formants, buzz: 0.75 }]
    :nasal => [Phase { ms: 95, formants, buzz: 0.7, muffle: 1.0 }]
    :aspirate => [Phase { ms: 80, formants: ahead, breath: 0.6 }]
    :fricative => [Phase { ms: if is_voiceless(sound) { 120 } else { 80 }, formants, buzz, hiss }]
    :affricate => [closure, Phase { ms: 80, formants, buzz, hiss }]
    :stop if is_voiceless(sound) => [
      closure,
      Phase { ms: 20, formants, hiss },
      Phase { ms: 40, formants: blend(formants, ahead, 0.7), breath: 0.8 },
    ]
    :stop => [closure, Phase { ms: 12, formants, buzz, hiss }]
  }
}

fn vowel_phases(sound: Sound, ms: u16, ahead: Formants) -> List<Phase> {
  (start, end) = (formants_at_start(sound), formants_at_end(sound))
  [
    Phase { ms: ms / 2, formants: start, buzz: 1.0 },
    Phase { ms: ms / 4, formants: blend(start, end, 0.5), buzz: 1.0 },
    Phase { ms: ms / 4, formants: end, buzz: 0.9 },
    Phase { ms: 25, formants: blend(end, ahead, 0.7), buzz: 0.7 },
  ]
}

pub fn blend(from: Formants, to: Formants, share: F64) -> Formants {
  (mix(from.0, to.0, share), mix(from.1, to.1, share), mix(from.2, to.2, share))
}

pub fn mix(from: F64, to: F64, share: F64) -> F64 { from + (to - from) * share }

fn is_voiceless(sound: Sound) -> Bool { sound is :p | :t | :k | :ch | :f | :th | :s | :sh | :h }

table manner(sound: Sound) -> Manner {
  :i or :uh or :uu                 => :vowel(88)
  :e or :ee or :oo or :er          => :vowel(124)
  :a or :ah or :aw or :ay or :oh   => :vowel(160)
  :eye or :ow or :oy               => :vowel(200)
  :l or :r or :w or :y             => :glide
  :m or :n or :ng                  => :nasal
  :h                               => :aspirate
  :f or :v or :th or :dh           => :fricative
  :s or :z or :sh or :zh           => :fricative
  :p or :b or :t or :d or :k or :g => :stop
  :ch or :j                        => :affricate
}

pub table formants_at_start(sound: Sound) -> Formants {
  :a                         => (690.0, 1700.0, 2430.0)
  :ah or :eye or :ow         => (720.0, 1200.0, 2550.0)
  :aw                        => (600.0, 920.0, 2570.0)
  :ay                        => (480.0, 1850.0, 2520.0)
  :e                         => (550.0, 1770.0, 2500.0)
  :ee                        => (290.0, 2250.0, 2960.0)
  :er                        => (470.0, 1300.0, 1600.0)
  :i                         => (400.0, 1900.0, 2570.0)
  :oh or :oy                 => (540.0, 960.0, 2350.0)
  :oo                        => (340.0, 1050.0, 2200.0)
  :uh                        => (600.0, 1250.0, 2500.0)
  :uu                        => (450.0, 1080.0, 2350.0)
  :l                         => (330.0, 1050.0, 2880.0)
  :r                         => (330.0, 1060.0, 1400.0)
  :w                         => (290.0, 610.0, 2150.0)
  :y                         => (260.0, 2150.0, 3020.0)
  :h                         => relaxed
  :p or :b or :m             => (240.0, 950.0, 2150.0)
  :f or :v                   => (280.0, 1100.0, 2080.0)
  :th or :dh                 => (290.0, 1350.0, 2540.0)
  :t or :d or :n or :s or :z => (250.0, 1650.0, 2650.0)
  :ch or :j or :sh or :zh    => (280.0, 1850.0, 2750.0)
  :k or :g or :ng            => (250.0, 1950.0, 2350.0)
}

// Some vowels slide from one posture to another.
table formants_at_end(sound: Sound) -> Formants {
  :ay         => (330.0, 2150.0, 2700.0)
  :eye or :oy => (390.0, 1950.0, 2550.0)
  :oh or :ow  => (410.0, 850.0, 2300.0)
  :oo         => (310.0, 870.0, 2200.0)
  else        => formants_at_start(sound)
}

fn hiss_of(sound: Sound, ahead: Formants) -> Hiss? {
  match sound {
    :s | :z => Hiss { hertz: 6200.0, width: 1400.0, level: 1.0 }
    :sh | :zh | :ch | :j => Hiss { hertz: 3100.0, width: 1400.0, level: 1.1 }
    :f | :v => Hiss { hertz: 3500.0, width: 6000.0, level: 0.3 }
    :th | :dh => Hiss { hertz: 5800.0, width: 4000.0, level: 0.25 }
    :p | :b => Hiss { hertz: 900.0, width: 1800.0, level: 0.7 }
    :t | :d => Hiss { hertz: 4600.0, width: 2200.0, level: 1.1 }
    // The tongue meets the roof of the mouth further forward for "key" than for "coo".
    :k | :g => Hiss { hertz: ahead.1 + 600.0, width: 600.0, level: 1.2 }
    else => none
  }
}
