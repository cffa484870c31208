// Synthesizes the sound of a coconut shell: a click, and then the ringing of its wall and the air
// inside it.
import math { tau }
import random

pub const sample_rate = 44_100

// How many milliseconds a clop rings for.
pub const duration = 160

const length = sample_rate * duration / 1000

// The hollow note of each voice, in hertz. Taps take turns through them, which gives "clip, clop".
pub const voices = [760.0, 560.0, 715.0, 520.0]

// One way that the shell rings. Its pitch is `ratio` times the hollow note, and it fades by two
// thirds every `decay` seconds.
data Mode { ratio: F64, strength: F64, decay: F64 }

const modes = [
  Mode { ratio: 0.27, strength: 0.16, decay: 0.018 },
  Mode { ratio: 1.0, strength: 0.42, decay: 0.017 },
  Mode { ratio: 1.58, strength: 0.16, decay: 0.009 },
  Mode { ratio: 2.71, strength: 0.12, decay: 0.005 },
  Mode { ratio: 4.33, strength: 0.07, decay: 0.003 },
]

pub fn synthesize(pitch: F64) -> List<F32> {
  var noise = random.new(1), samples = List<F32>()
  for i in 0..length {
    seconds = F64(i) / F64(sample_rate)
    click = (noise.float() - 0.5) * 0.5 * (-seconds / 0.0016).exp()
    samples.push(F32(0.8 * (click + modes.sum(mode => mode.sample(pitch, seconds)))))
  }

  samples
}

// The note starts a little sharp, and drops as the shell closes on the ground.
fn Mode.sample(self, pitch: F64, seconds: F64) -> F64 {
  cycles = pitch * @ratio * (seconds + 0.002 * (1.0 - (-seconds / 0.012).exp()))
  @strength * (tau * cycles).sin() * (-seconds / @decay).exp()
}
