// What the parrot is saying now.
import storage
import ./rules/scissors { Spot }
import ./voice/lines { Caption, Line, recording }
import ./voice/speaker { Speaker }
import ./voice/tape { Cue }

pub var caption: Caption? = none
pub var cue = Cue.pause

// Which of the line's pieces is being spoken. Several may have been cut from the same place.
pub var piece: Size = 0

live mute_setting = storage.slot("muted", false, on.outside_change: Speaker.stop())
pub live is_muted = @mute_setting.value
pub live spot: Spot? = if @cue is :speech(_, source) { source } else { none }

pub action perform(script: List<Line>) {
  restart if running

  if not @is_muted { Speaker.play(recording(script)) }

  // Each wait is measured from the start, so that late timers don't leave the beak behind.
  start = Clock.monotonic()
  var due = 0ms
  for line in script {
    @caption = line.caption
    @piece = 0
    for beat in line.beats {
      @cue = beat.cue
      if beat.cue is :join { @piece += 1 }
      due += Duration.from_ms(beat.ms())
      await sleep(max(due - (Clock.monotonic() - start), 0ms))
    }
  }

  rest()
}

pub fn toggle_mute() {
  @mute_setting.set(not @is_muted)
  Speaker.stop()
}

pub fn hush() {
  perform.stop()
  Speaker.stop()
  rest()
}

fn rest() {
  @caption = none
  @cue = :pause
}
