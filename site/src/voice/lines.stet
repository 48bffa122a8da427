// The things that the parrot can be made to say, each with what its bubble shows meanwhile.
import ../rules/phrase { Phrase }
import ../rules/splice { Cut }
import ../rules/transcript { Entry }
import ../rules/trial { Trial }
import ./synthesizer
import ./tape { Beat, Cue, spliced_cues, spoken }

pub type Caption = denial(Text) | splice(List<Cut>) | outcry

pub data Line { caption: Caption, beats: List<Beat> }

pub const outcry = Line { caption: :outcry, beats: [tape.pause, tape.squawk, tape.pause] }

pub fn denial(phrase: Phrase, strip: Size) -> Line {
  claim spoken(result.beats) == phrase.sounds

  Line { caption: :denial(phrase.text), beats: tape.of_denial(phrase, strip) + [tape.pause] }
}

pub fn spliced(strips: [Phrase], cuts: [Cut]) -> Line {
  claim spoken(result.beats) == splice.joined(strips, cuts)
  claim result.beats.map(beat => beat.cue) == spliced_cues(strips, cuts) + [Cue.pause]

  Line { caption: :splice(cuts), beats: tape.of_splice(strips, cuts) + [tape.pause] }
}

// Every word so far, in order, in the player's own splices.
pub fn confession(trial: Trial) -> List<Line> {
  claim result.size == trial.splices.size
  claim every round in 0..result.size {
    spoken(result[round].beats) == trial.case.words[round].sounds
  }

  claim every round in 0..result.size {
    result[round].beats.map(beat => beat.cue)
      == spliced_cues(trial.case.strips(round), trial.splices[round]) + [Cue.pause]
  }

  var words = List<Line>()
  for round, cuts in trial.splices { words.push(spliced(trial.case.strips(round), cuts)) }

  words
}

// A statement from the transcript, in the player's own splice.
pub fn testimony(entry: Entry) -> Line {
  spec strips = entry.statement.charge.case().denials
  claim spoken(result.beats) == entry.statement.phrase.sounds
  claim result.beats.map(beat => beat.cue) == spliced_cues(strips, entry.cuts) + [Cue.pause]

  spliced(entry.statement.charge.case().denials, entry.cuts)
}

pub fn recording(lines: [Line]) -> List<F32> {
  claim result.size
    == synthesizer.samples_per_ms * lines.flat_map(line => line.beats).sum(beat => beat.duration())

  synthesizer.render(lines.flat_map(line => line.beats))
}
