// Makes each noise out of plain tones and hiss, so the page has no recordings to load.
import browser
import random
import ../saved
import ./cues { Cue, Noise }

type Speaker { context: AudioContext, volume: GainNode, hiss: AudioBuffer }

// A browser allows sound only after a click or a key press, so this is made for the first throw.
var speaker: Speaker? = none

pub fn play(cues: [Cue]) {
  if not saved.has_sound or not window.supports("AudioContext") { return }
  if @speaker is none { @speaker = Speaker() }
  ready = @speaker else return
  for cue in cues {
    ready.make(cue.noise, ready.context.current_time + cue.delay)
  }

  wake()
}

// A phone puts the sound to sleep when the page is in the background. If it won't wake, the game
// goes on in silence.
action wake() {
  skip if running

  if @speaker is some(ready) {
    await ready.context.resume() catch _ {}
  }
}

// Turning the sound off also silences whatever has been lined up already.
task follow_setting {
  run while not saved.has_sound

  if @speaker.take() is some(silenced) {
    silenced.volume.disconnect()
    await silenced.context.close()
  }
}

fn Speaker.new() -> Speaker {
  context = AudioContext()
  volume = GainNode(context, gain: 0.6)
  volume.connect(context.destination)

  var dice = random.new(1)
  samples = List.filled_by(48_000, _ => F32(dice.float() * 2.0 - 1.0))
  hiss = AudioBuffer(length: samples.size, sample_rate: 48_000)
  hiss.copy_to_channel(Float32Array(samples), 0)
  Speaker { context, volume, hiss }
}

fn Speaker.make(self, noise: Noise, at: F64) {
  match noise {
    :whoosh => @rush(900.0, Swell { at, peak: 0.25, rise: 0.1, fall: 0.3 })
    :knock => {
      @ring(190.0, Swell { at, peak: 0.5, fall: 0.12 })
      @rush(700.0, Swell { at, peak: 0.5, fall: 0.06 })
    }
    :chip => {
      for pitch in [2100.0, 3170.0, 4730.0] { @ring(pitch, Swell { at, peak: 0.12, fall: 0.3 }) }
    }
    :roar => {
      @rush(170.0, Swell { at, peak: 1.6, rise: 0.3, fall: 4.0 })
      @make(:crackle, at)
    }
    :crackle => {
      for delay in [0.05, 0.21, 0.3, 0.62, 0.9, 0.98, 1.45, 1.9] {
        @rush(3200.0 - delay * 700.0, Swell { at: at + delay, peak: 0.2, fall: 0.04 })
      }
    }
    :bell(pitch) => {
      @ring(pitch, Swell { at, peak: 0.2, fall: 2.5 })
      @ring(pitch * 2.76, Swell { at, peak: 0.04, fall: 1.0 })
    }
  }
}

// A sound starts `at` a time, takes `rise` seconds to reach its peak, and `fall` more to die away.
data Swell { at: F64, peak: F64, rise: F64 = 0.004, fall: F64 }

fn Swell.end(self) -> F64 { @at + @rise + @fall }

// A pure tone.
fn Speaker.ring(self, pitch: F64, swell: Swell) {
  tone = OscillatorNode(@context, frequency: pitch)
  tone.connect(@envelope(swell))
  tone.start(swell.at)
  tone.stop(swell.end())
}

// Hiss, with only the part that's near this pitch let through.
fn Speaker.rush(self, pitch: F64, swell: Swell) {
  source = AudioBufferSourceNode(@context, buffer: @hiss, loop_value: true)
  filter = BiquadFilterNode(@context, frequency: pitch, type: :bandpass, q: 0.8)
  source.connect(filter)
  filter.connect(@envelope(swell))
  source.start(swell.at)
  source.stop(swell.end())
}

fn Speaker.envelope(self, swell: Swell) -> GainNode {
  node = GainNode(@context, gain: 0.0)
  node.gain.set_value_at_time(0.0, swell.at)
  node.gain.linear_ramp_to_value_at_time(swell.peak, swell.at + swell.rise)
  node.gain.exponential_ramp_to_value_at_time(0.001, swell.end())
  node.connect(@volume)
  node
}
