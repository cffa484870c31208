// Plays clops. It's a port so that tests can hear what the page plays, and when.
import browser
import ../track { Cue }
import ./clop

// Playback begins this many milliseconds after it's asked for, so that no cue is already overdue.
pub const lead_time = 60

pub port Speaker {
  // Sounds a tap now. Its position in the track chooses its voice.
  clop(tap: Int)

  // Waits until the audio clock is running, since a browser may have suspended it.
  wake() within 1s -> awake | silent
  play(cues: List<Cue>)

  // Drops the cues that haven't sounded yet.
  hush()
}

pub data WebSpeaker {}

pub WebSpeaker is Speaker {
  fn clop(self, tap: Int) {
    sound = equipment() else return
    sound.strike(tap, sound.context.destination, 0.0)
  }

  fn wake(self) -> Speaker.wake {
    sound = equipment() else return :silent
    await sound.context.resume() catch _ { return :silent }
    :awake
  }

  fn play(self, cues: List<Cue>) {
    sound = equipment() else return
    output = GainNode(sound.context)
    output.connect(sound.context.destination)
    speaker.playback = output
    now = sound.context.current_time
    for cue in cues {
      sound.strike(cue.tap, output, now + F64(lead_time + cue.delay) / 1000.0)
    }
  }

  fn hush(self) {
    if speaker.playback is some(output) { output.disconnect() }
    speaker.playback = none
  }
}

data Equipment { context: AudioContext, voices: List<AudioBuffer> }

// A browser allows sound only after a press, so this is made for the first clop.
var made: Equipment? = none

// Played-back clops all go through this node, so that unplugging it silences them.
var playback: GainNode? = none

fn equipment() -> Equipment? {
  if @made is none and window.supports("AudioContext") {
    context = AudioContext(latency_hint: :interactive)
    @made = Equipment { context, voices: clop.voices.map(buffer_for) }
  }

  @made
}

fn buffer_for(pitch: F64) -> AudioBuffer {
  samples = clop.synthesize(pitch)
  buffer = AudioBuffer(length: samples.size, sample_rate: clop.sample_rate)
  buffer.copy_to_channel(Float32Array(samples), 0)
  buffer
}

// `when` is in seconds on the audio clock. A time that has passed means now.
fn Equipment.strike(self, tap: Int, output: AudioNode, when: F64) {
  source = AudioBufferSourceNode(@context, buffer: @voices[tap % @voices.size])
  source.connect(output)
  source.start(when)
}
