// What the parrot is saying now.
import storage
import ./rules/phrase { Phrase }
import ./rules/scissors { Spot }
import ./rules/splice { Cut }
import ./voice/speaker { Speaker }
import ./voice/synthesizer
import ./voice/tape { Beat, Cue }

pub type Caption = denial(Text) | splice(List<Cut>) | outcry

pub data Line { caption: Caption, beats: List<Beat> }

pub const outcry = Line { caption: :outcry, beats: [tape.pause, tape.squawk, tape.pause] }

pub var caption: Caption? = none
pub var cue = Cue.pause

live mute_setting = storage.slot("muted", false)
pub live is_muted = @mute_setting.value
pub live spot: Spot? = if @cue is :speech(_, source) { source } else { none }

pub fn denial(phrase: Phrase, strip: Size) -> Line {
  Line { caption: :denial(phrase.text), beats: tape.of_denial(phrase, strip) + [tape.pause] }
}

pub fn spliced(strips: [Phrase], cuts: [Cut]) -> Line {
  Line { caption: :splice(cuts), beats: tape.of_splice(strips, cuts) + [tape.pause] }
}

pub fn recording(lines: [Line]) -> List<F32> {
  synthesizer.render(lines.flat_map(line => line.beats))
}

pub action perform(lines: List<Line>) {
  restart if running

  if not @is_muted { Speaker.play(recording(lines)) }

  // Each wait is measured from the start, so that late timers don't leave the beak behind.
  start = Clock.monotonic()
  var due = 0ms
  for line in lines {
    @caption = line.caption
    for beat in line.beats {
      @cue = beat.cue
      due += Duration.from_ms(beat.ms())
      await sleep(max(due - (Clock.monotonic() - start), 0ms))
    }
  }

  rest()
}

pub fn toggle_mute() {
  @mute_setting.set(not @is_muted)
  Speaker.stop()
}

pub fn hush() {
  perform.stop()
  Speaker.stop()
  rest()
}

fn rest() {
  @caption = none
  @cue = :pause
}
