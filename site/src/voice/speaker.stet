import browser
import ./synthesizer { sample_rate }

pub port Speaker {
  // Plays these samples in place of whatever was playing.
  play(samples: [F32])
  stop()
}

pub data WebAudio {}

// A browser allows sound only after a click or a key press, so this is made for the first sound.
var audio: AudioContext? = none
var playing: AudioBufferSourceNode? = none

pub WebAudio is Speaker {
  fn play(self, samples: [F32]) { start_playing(samples) }
  fn stop(self) { stop_playing() }
}

fn start_playing(samples: [F32]) {
  stop_playing()
  if @audio is none and window.supports("AudioContext") { @audio = AudioContext() }
  context = @audio else return
  wake(context)
  buffer = AudioBuffer(length: samples.size, sample_rate: sample_rate)
  buffer.copy_to_channel(samples, 0)
  source = AudioBufferSourceNode(context, buffer: buffer)
  source.connect(context.destination)
  source.start()
  @playing = source
}

fn stop_playing() {
  if @playing.take() is some(source) { source.stop() }
}

// A phone suspends a page's sound when it's interrupted, as by a call.
action wake(context: AudioContext) {
  restart if running

  await context.resume() catch _ { Log.line("The browser wouldn't start the sound.") }
}
