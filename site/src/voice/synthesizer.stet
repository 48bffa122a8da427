// A formant synthesizer. A buzz is passed through a chain of resonators that stand for the mouth,
// and a band of noise is added for the consonants that hiss.
import math { tau }
import ./articulation { Formants, Phase, blend, mix }
import ./tape { Beat }

pub const samples_per_ms = 16
pub const sample_rate = samples_per_ms * 1000

const rate = F64(sample_rate)
const lowest_pitch = 125.0

// A parrot's throat is shorter than ours, which raises every resonance.
const throat_scale = 1.1

// These are the same for every sound. Without them the voice would be dull.
const upper_formants = [3400.0, 4300.0, 5300.0, 6300.0]

pub fn render(beats: [Beat]) -> List<F32> {
  // The sound lasts just as long as the tape, which the beak follows too.
  claim result.size == samples_per_ms * beats.sum(beat => beat.duration())

  var samples = List<F32>(), voice: Voice? = none
  for beat in beats {
    if beat.cue is :join {
      // The next piece starts with a new voice, so nothing smooths the join over.
      voice = none
      add_click(edit samples, beat.ms())
    } else {
      var speaking = voice.take() else Voice { formants: beat.phases[0].formants }
      speaking.perform(beat, edit samples)
      voice = speaking
    }
  }

  samples
}

// The knock of sticky tape going past the playback head.
fn add_click(edit samples: List<F32>, ms: Int) {
  claim samples.size == (old samples).size + samples_per_ms * max(ms, 0)

  for index in 0..ms * samples_per_ms {
    seconds = F64(index) / rate
    samples.push(F32(0.5 * (-seconds / 0.002).exp() * (tau * 1100.0 * seconds).cos()))
  }
}

type Voice {
  formants: Formants,
  buzz: F64 = 0.0,
  breath: F64 = 0.0,
  hiss: F64 = 0.0,
  muffle: F64 = 0.0,
  mouth: List<Resonator> = List.filled(3 + upper_formants.size, Resonator {}),
  teeth: Resonator = Resonator {},
  // How far the buzz is through a pair of its cycles, from 0 to 2.
  cycle: F64 = 0.0,
  last_buzz: F64 = 0.0,
  soft_noise: F64 = 0.0,
  seed: u32 = 1,
}

fn Voice.perform(edit self, beat: Beat, edit samples: List<F32>) {
  claim samples.size == (old samples).size + samples_per_ms * beat.duration()

  length = F64(beat.ms())
  var elapsed = 0.0
  for phase in beat.phases {
    spec start = samples.size
    for ms in 0..phase.ms {
      invariant samples.size == start + samples_per_ms * ms

      semitones = mix(beat.pitch.0, beat.pitch.1, elapsed / length)
      pitch = lowest_pitch * (semitones / 12.0).exp2() * (1.0 + 0.03 * @noise())
      @ease_toward(phase)
      for _ in 0..samples_per_ms { samples.push(F32(@next_sample(pitch))) }
      elapsed += 1.0
    }
  }
}

// Moves on by a millisecond. The mouth is slower to change than the breath is.
fn Voice.ease_toward(edit self, phase: Phase) {
  @formants = blend(@formants, phase.formants, 0.055)
  @buzz = mix(@buzz, phase.buzz, 0.2)
  @breath = mix(@breath, phase.breath, 0.2)
  @muffle = mix(@muffle, phase.muffle, 0.25)
  @hiss = mix(@hiss, phase.hiss?.level else 0.0, 0.25)

  @mouth[0].tune(@formants.0 * throat_scale, 100.0 + 200.0 * @breath)
  @mouth[1].tune(@formants.1 * throat_scale, 110.0 + 300.0 * @muffle)
  @mouth[2].tune(@formants.2 * throat_scale, 170.0 + 400.0 * @muffle)
  for index, hertz in upper_formants { @mouth[3 + index].tune(hertz * throat_scale, hertz * 0.14) }

  if phase.hiss is some(hiss) { @teeth.tune(hiss.hertz, hiss.width) }
}

fn Voice.next_sample(edit self, pitch: F64) -> F64 {
  noise = @noise()
  @soft_noise = mix(@soft_noise, noise, 0.35)
  var wave = @buzz * @next_buzz(pitch) + 0.8 * @breath * @soft_noise

  // The lowest resonators come last, so that they soak up the ticks from retuning the others.
  for index in reverse 0..@mouth.size { wave = @mouth[index].ring(wave) }

  // Air that's spent on the buzz isn't there for the hiss.
  hiss = @teeth.band(noise) * @hiss * (1.0 - @buzz)

  // Squashing the peaks keeps the level safe, and adds some rasp.
  loud = 0.3 * wave + 0.22 * hiss
  0.8 * loud / (1.0 + loud * loud).sqrt()
}

// A sawtooth whose every other cycle is weaker, which gives the voice its croak.
fn Voice.next_buzz(edit self, pitch: F64) -> F64 {
  step = pitch / rate
  @cycle = (@cycle + step).floor_mod(2.0)
  wave = if @cycle < 1.0 { sawtooth(@cycle, step) } else { 0.75 * sawtooth(@cycle - 1.0, step) }

  // Taking away most of the previous sample brightens it.
  1.6 * (wave - 0.6 * replace(edit @last_buzz, wave))
}

// The drop is rounded over two samples, since a sheer one would whistle at this sample rate.
fn sawtooth(position: F64, step: F64) -> F64 {
  after_drop = max(1.0 - position / step, 0.0)
  before_drop = max(1.0 - (1.0 - position) / step, 0.0)
  2.0 * position - 1.0 + after_drop * after_drop - before_drop * before_drop
}

// White noise from -1 to 1, which is the same each time that a tape is played.
fn Voice.noise(edit self) -> F64 {
  @seed = (@seed *% 1664525) +% 1013904223
  F64(@seed) / 2147483648.0 - 1.0
}

// A filter with two poles, which rings at one frequency.
type Resonator { feedback: F64 = 0.0, damping: F64 = 0.0, last: F64 = 0.0, before_last: F64 = 0.0 }

fn Resonator.tune(edit self, hertz: F64, width: F64) {
  @damping = (-tau * width / rate).exp()
  @feedback = (1.0 + @damping) * (tau * hertz / rate).cos()
}

// Lets low notes through unchanged, and boosts those near its own.
fn Resonator.ring(edit self, input: F64) -> F64 { @advance(input * (1.0 - @feedback + @damping)) }

// Lets through only what's near its own frequency. Noise comes out as loud as it went in.
fn Resonator.band(edit self, input: F64) -> F64 {
  earlier = @before_last
  (@advance(input) - earlier) * ((1.0 - @damping) / 2.0).sqrt()
}

fn Resonator.advance(edit self, input: F64) -> F64 {
  output = input + @feedback * @last - @damping * @before_last
  @before_last = @last
  @last = output
  output
}
