// The browser's sound. Web Audio counts in seconds, but every time that goes in or out of this file
// is in milliseconds.
import browser
import ./clop
import ./crowd { Crowd, volumes }

const second = 1000.0
pub const check_interval = 10ms

pub type Device { context: AudioContext, voices: List<AudioBuffer> }

// The clops that have been struck since the last silence, and the outputs that they go through.
// There's one for each volume, since a long track stalls the audio clock if each clop has its own.
data Mix { crowd: Crowd = Crowd(), outputs: List<GainNode> = [] }

pub type Strike { source: AudioBufferSourceNode, landing: Int }

// A browser allows sound only after a press, so this is made for the first clop.
var opened: Device? = none
var mix = Mix {}

// Gives none in a browser that has no sound.
pub fn open_device() -> Device? {
  if @opened is none and window.supports("AudioContext") {
    context = AudioContext(latency_hint: :interactive)
    @opened = Device { context, voices: clop.voices.map(buffer_for) }
  }

  @opened
}

fn buffer_for(pitch: F64) -> AudioBuffer {
  samples = clop.synthesize(pitch)
  buffer = AudioBuffer(length: samples.size, sample_rate: clop.sample_rate)
  buffer.copy_to_channel(Float32Array(samples), 0)
  buffer
}

// The audio clock. It stands still while the sound is stopped.
pub fn Device.time(self) -> F64 { @context.current_time * second }

// The clock can stall even while this is true.
pub fn Device.says_running(self) -> Bool { @context.state == :running }

// How far the sound is behind, if it has only `played` so much while the page's clock has
// `elapsed`. The audio clock moves a buffer at a time, so the first buffer of the difference
// doesn't count.
pub fn Device.lag(self, elapsed: F64, played: F64) -> F64 {
  buffer = if @context.supports("baseLatency") { @context.base_latency * second } else { 0.0 }
  elapsed - played - buffer
}

pub fn Device.resume(self) {
  // A browser refuses this during a call, and brings the sound back by itself afterward.
  await @context.resume() catch _ {}
}

pub fn Device.next_check(self) {
  await race(() => await sleep(check_interval), () => { _ = await @context.next_statechange() })
}

// Sounds a clop at `when` on the audio clock. A time that has passed means now.
pub fn Device.strike(self, tap: Int, when: F64) -> Strike {
  landing = max(when, @time()).round().to_int_clamped()
  source = AudioBufferSourceNode(@context, buffer: @voices[tap % @voices.size])
  neighbors = device.mix.crowd.add(landing)

  // A clop that's too crowded to have a volume is never started, though it still crowds others.
  if neighbors < volumes.size {
    source.connect(output_for(@context, neighbors))
    source.start(when / second)
  }

  Strike { source, landing }
}

fn output_for(context: AudioContext, neighbors: Int) -> GainNode {
  if @mix.outputs.is_empty() {
    @mix.outputs = volumes.map(volume => GainNode(context, gain: volume))
    for output in @mix.outputs { output.connect(context.destination) }
  }

  @mix.outputs[neighbors]
}

pub fn Strike.call_off(self) {
  @source.disconnect()
  device.mix.crowd.remove(@landing)
}

// Unplugs every clop that has been struck.
pub fn silence() {
  for output in @mix.outputs { output.disconnect() }
  @mix = Mix {}
}
