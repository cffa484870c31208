// Plays clops. It's a port so that tests can hear what the page plays, and when.
import browser
import ../track { Cue }
import ./clop
import ./crowd { Crowd, volumes }

// Playback begins this many milliseconds after it's asked for, so that no cue is already overdue.
pub const lead_time = 60

// The audio clock can stall though the browser says that it's running. It moves a buffer at a time
// at best, so it counts as stalled once it has lost this many milliseconds more than that.
const stall_lag = 70.0
const check_interval = 10ms

// A clop that would be this many milliseconds late, besides the device's buffer, is left silent.
// That's long enough for a phone, which only wakes its sound when the first finger lifts.
const most_delay = 250.0

pub port Speaker {
  // Sounds a press now, unless that's too long after its event's stamp. Its position in the track
  // chooses its voice.
  clop(tap: Int, stamp: F64)

  // Waits until the audio clock is running, since a browser may have suspended it.
  wake() within 1s -> awake | silent
  play(cues: List<Cue>)

  // Waits until the sound stops, and gives how many milliseconds of the cues it had played. A false
  // start is a clock that stalls before it reaches them, as it may while a device is still waking.
  wait_for_stop() within forever -> stopped(played: Int) | false_start | silent

  // Drops every clop that hasn't sounded yet, including a press that's waiting for the sound.
  hush()
}

pub data WebSpeaker {}

pub WebSpeaker is Speaker {
  fn clop(self, tap: Int, stamp: F64) { sound_press(tap, stamp) }

  fn wake(self) -> Speaker.wake {
    context = equipment()?.context else return :silent

    // A browser refuses this during a call, and brings the sound back by itself afterward.
    await context.resume() catch _ {}
    while context.state != :running or context.current_time == speaker.stopped_at {
      await sleep(check_interval)
    }

    :awake
  }

  fn play(self, cues: List<Cue>) {
    sound = equipment() else return
    now = sound.context.current_time
    speaker.cued_at = Clocks { audio: now, page: window.performance.now() }
    for cue in cues {
      // The audio clock runs on if the page freezes partway through.
      when = now + F64(lead_time + cue.delay) / 1000.0
      if (sound.context.current_time - when) * 1000.0 <= most_delay {
        _ = sound.strike(cue.tap, when)
      }
    }
  }

  fn wait_for_stop(self) -> Speaker.wait_for_stop {
    context = equipment()?.context else return :silent
    loop {
      expected = window.performance.now() - speaker.cued_at.page
      now = context.current_time
      elapsed = (now - speaker.cued_at.audio) * 1000.0
      is_reported = context.state != :running
      if is_reported or expected - elapsed >= buffer_time(context) + stall_lag {
        speaker.stopped_at = now
        played = elapsed.round().to_int_clamped() - lead_time
        return if is_reported or played > 0 { :stopped(max(played, 0)) } else { :false_start }
      }

      await next_check(context)
    }
  }

  fn hush(self) {
    sound_press.stop()
    for output in speaker.outputs { output.disconnect() }
    speaker.outputs = []
    speaker.struck = Crowd()
  }
}

action sound_press(tap: Int, stamp: F64) {
  overlap if running

  sound = equipment() else return
  context = sound.context
  deadline = stamp + most_delay + buffer_time(context)
  while context.state != :running and window.performance.now() <= deadline {
    await next_check(context)
  }

  if window.performance.now() > deadline { return }

  // A clock that stops or stalls now would keep the clop, or the rest of it, for when it restarts.
  start = context.current_time
  strike = sound.strike(tap, start)
  loop {
    await next_check(context)
    played = (context.current_time - start) * 1000.0
    if played >= F64(clop.duration) { return }
    if window.performance.now() - played > deadline { return strike.call_off() }
  }
}

fn buffer_time(context: AudioContext) -> F64 {
  if context.supports("baseLatency") { context.base_latency * 1000.0 } else { 0.0 }
}

fn next_check(context: AudioContext) {
  await race(() => await sleep(check_interval), () => { _ = await context.next_statechange() })
}

data Equipment { context: AudioContext, voices: List<AudioBuffer> }

// A browser allows sound only after a press, so this is made for the first clop.
var made: Equipment? = none

// Every clop goes through one of these, so that unplugging them silences it. There's one for each
// volume, since a long track stalls the audio clock if each of its clops has its own.
var outputs: List<GainNode> = []

// The clops that have been struck since those were plugged in.
var struck = Crowd()

// The audio clock is in seconds, and the page's in milliseconds.
data Clocks { audio: F64 = 0.0, page: F64 = 0.0 }

var cued_at = Clocks {}

// Where the audio clock was when it last stopped. It isn't awake until it has moved on.
var stopped_at: F64? = none

fn equipment() -> Equipment? {
  if @made is none and window.supports("AudioContext") {
    context = AudioContext(latency_hint: :interactive)
    @made = Equipment { context, voices: clop.voices.map(buffer_for) }
  }

  @made
}

fn buffer_for(pitch: F64) -> AudioBuffer {
  samples = clop.synthesize(pitch)
  buffer = AudioBuffer(length: samples.size, sample_rate: clop.sample_rate)
  buffer.copy_to_channel(Float32Array(samples), 0)
  buffer
}

fn plugged_output(context: AudioContext, neighbors: Int) -> GainNode? {
  if @outputs.is_empty() {
    @outputs = volumes.map(volume => GainNode(context, gain: volume))
    for output in @outputs { output.connect(context.destination) }
  }

  @outputs.get(neighbors)
}

data Strike { source: AudioBufferSourceNode, landing: Int }

// `when` is in seconds on the audio clock. A time that has passed means now.
fn Equipment.strike(self, tap: Int, when: F64) -> Strike {
  landing = (max(when, @context.current_time) * 1000.0).round().to_int_clamped()
  source = AudioBufferSourceNode(@context, buffer: @voices[tap % @voices.size])
  if plugged_output(@context, speaker.struck.add(landing)) is some(output) {
    source.connect(output)
    source.start(when)
  }

  Strike { source, landing }
}

fn Strike.call_off(self) {
  @source.disconnect()
  speaker.struck.remove(@landing)
}
