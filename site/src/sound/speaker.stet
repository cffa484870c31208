// Plays clops. It's a port so that tests can hear what the page plays, and when.
import browser
import ./clop

pub port Speaker {
  // Sounds a tap now. Its position in the track chooses its voice.
  clop(tap: Int)
}

pub data WebSpeaker {}

pub WebSpeaker is Speaker {
  fn clop(self, tap: Int) {
    sound = equipment() else return
    sound.strike(tap, sound.context.destination, 0.0)
  }
}

data Equipment { context: AudioContext, voices: List<AudioBuffer> }

// A browser allows sound only after a press, so this is made for the first clop.
var made: Equipment? = none

fn equipment() -> Equipment? {
  if @made is none and window.supports("AudioContext") {
    context = AudioContext(latency_hint: :interactive)
    @made = Equipment { context, voices: clop.voices.map(buffer_for) }
  }

  @made
}

fn buffer_for(pitch: F64) -> AudioBuffer {
  samples = clop.synthesize(pitch)
  buffer = AudioBuffer(length: samples.size, sample_rate: clop.sample_rate)
  buffer.copy_to_channel(Float32Array(samples), 0)
  buffer
}

// `when` is in seconds on the audio clock. A time that has passed means now.
fn Equipment.strike(self, tap: Int, output: AudioNode, when: F64) {
  source = AudioBufferSourceNode(@context, buffer: @voices[tap % @voices.size])
  source.connect(output)
  source.start(when)
}
