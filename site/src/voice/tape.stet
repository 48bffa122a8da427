// Lays out what the parrot is to say, beat by beat. The synthesizer and the animation both follow
// the same tape, which keeps them together.
import ../rules/dictionary
import ../rules/phrase { Phrase, end_of }
import ../rules/scissors { Spot }
import ../rules/sound { Sound }
import ../rules/splice { Cut, joined }
import ./articulation { Phase }

pub type Cue = speech(Sound, Spot) | join | pause | squawk

// The pitch slides from its first value to its second, in semitones above the parrot's lowest note.
pub type Beat {
  pub readonly cue: Cue,
  pub readonly phases: List<Phase>,
  pub pitch: (F64, F64) = (0.0, 0.0),
}
  // The synthesizer follows the phases and not the cue, so they have to make the cue's sound.
  claim if @cue is :speech(sound, _) {
    any next: Sound? { identical(@phases, articulation.phases(sound, next)) }
  }

pub fn Beat.ms(self) -> Int {
  claim result == @duration()

  @phases.sum(phase => Int(phase.ms))
}

pub spec fn Beat.duration(self) -> Int { @phases.sum(phase => Int(phase.ms)) }

pub const pause = Beat { cue: :pause, phases: [Phase { ms: 220 }] }

pub const squawk = Beat {
  cue: :squawk,
  phases: [
    Phase { ms: 50, formants: (450.0, 1200.0, 1600.0), buzz: 0.6, breath: 0.2 },
    Phase { ms: 170, formants: (850.0, 1500.0, 2600.0), buzz: 0.6, breath: 0.3 },
    Phase { ms: 100, formants: (700.0, 1050.0, 2600.0), buzz: 0.5, breath: 0.5 },
  ],
  pitch: (27.0, 17.0),
}

// Each word starts on the next of these notes, and droops from there.
const melody = [5.0, 9.0, 6.0, 4.0, 8.0]

// A whole denial, with a breath at each mark of punctuation.
pub fn of_denial(phrase: Phrase, strip: Size) -> List<Beat> {
  claim spoken(result) == phrase.sounds
  claim every beat in result { beat.cue is not :join }

  var beats = List<Beat>()
  for index, word in phrase.words {
    invariant spoken(beats) == phrase.sounds[..end_of(phrase.words[..index])]

    for at in word.from..word.to {
      invariant spoken(beats) == phrase.sounds[..at]

      beats.push(speech(phrase, Spot { strip, at }))
    }

    if word.to < phrase.sounds.size and dictionary.unpunctuated(word.text) != word.text {
      beats.push(pause)
    }
  }

  beats
}

// Each piece keeps the pitch and the accent that it had in its own sentence, as real tape would.
pub fn of_splice(strips: [Phrase], cuts: [Cut]) -> List<Beat> {
  require every cut in cuts { cut.fits(strips) }

  // The parrot performs just the sounds that are judged, with one join fewer than there are pieces.
  claim spoken(result) == joined(strips, cuts)
  claim result.count(beat => beat.cue is :join) == max(cuts.size - 1, 0)
  claim result.map(beat => beat.cue) == spliced_cues(strips, cuts)

  var beats = List<Beat>()
  for index, cut in cuts {
    invariant spoken(beats) == joined(strips, cuts[..index])
    invariant beats.count(beat => beat.cue is :join) == max(index - 1, 0)

    if index > 0 { beats.push(Beat { cue: :join, phases: [Phase { ms: 35 }] }) }
    phrase = strips[cut.strip]
    spec earlier = beats.map(beat => beat.cue)
    for at in cut.from..cut.to {
      invariant spoken(beats) == joined(strips, cuts[..index]) + phrase.sounds[cut.from..at]
      invariant beats.count(beat => beat.cue is :join) == index
      invariant beats.map(beat => beat.cue) == earlier + run_cues(phrase, cut.strip, cut.from, at)

      beats.push(speech(phrase, Spot { strip: cut.strip, at }))
    }
  }

  beats
}

// Each sound of each piece, from its own place on its strip, with a join between two pieces.
pub spec fn spliced_cues(strips: [Phrase], cuts: [Cut]) -> [Cue] {
  cut = cuts.last() else return []
  if not cut.fits(strips) { return [] }
  piece = run_cues(strips[cut.strip], cut.strip, cut.from, cut.to)
  if cuts.size == 1 {
    piece
  } else {
    spliced_cues(strips, cuts[..cuts.size - 1]) + [Cue.join] + piece
  }
}

spec fn run_cues(phrase: Phrase, strip: Size, from: Size, to: Size) -> [Cue] {
  if to <= from or to > phrase.sounds.size { return [] }
  run_cues(phrase, strip, from, to - 1)
    + [Cue.speech(phrase.sounds[to - 1], Spot { strip, at: to - 1 })]
}

pub spec fn spoken(beats: [Beat]) -> [Sound] {
  beats.flat_map(beat => if beat.cue is :speech(sound, _) { [sound] } else { [] })
}

fn speech(phrase: Phrase, spot: Spot) -> Beat {
  sound = phrase.sounds[spot.at]
  phases = articulation.phases(sound, phrase.sounds.get(spot.at + 1))
  Beat { cue: :speech(sound, spot), phases, pitch: pitch_at(phrase, spot) }
}

// The last word of a denial is a shriek that falls away, and each denial is shriller than the last.
fn pitch_at(phrase: Phrase, spot: Spot) -> (F64, F64) {
  index = phrase.words.find_where(word => spot.at < word.to) else panic("a sound is in no word")
  word = phrase.words[index]
  (note, droop) = if word.to == phrase.sounds.size {
    (10.0, 9.0)
  } else {
    (melody[(index + spot.strip) % melody.size], 3.0)
  }

  step = droop / F64(word.to - word.from)
  start = note + F64(spot.strip) * 0.4 - step * F64(spot.at - word.from)
  (start, start - step)
}
