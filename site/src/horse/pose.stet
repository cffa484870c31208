// How a horse is standing at one instant. The film and the daydream each work one out in their own
// way, and the same drawing shows both.
import math { pi }

// `reach` is how far the hoof is ahead of where it would stand, and `lift` how far off the ground.
// `impact` is 1 as it lands, and fades to 0.
pub data Foot { reach: F64 = 0.0, lift: F64 = 0.0, impact: F64 = 0.0 }

// The feet go from the tail forward, with each near foot before its far one. The angles are in
// degrees: `pitch` and `nod` lower the nose, and `tail` raises the tail.
pub data Pose {
  feet: List<Foot>,
  rise: F64 = 0.0,
  pitch: F64 = 0.0,
  nod: F64 = 0.0,
  tail: F64 = 0.0,
  sore_leg: Int? = none,
}

// A foot that's `progress` of the way through the air, from one reach to another.
pub fn Foot.swinging(from: F64, to: F64, height: F64, progress: F64) -> Foot {
  Foot { reach: from + (to - from) * ease(progress), lift: height * (pi * progress).sin() }
}

pub fn impact_after(elapsed: Int) -> F64 { (1.0 - F64(elapsed) / 260.0).clamp(0.0, 1.0) }

// The body rides on the feet, so it rocks and bobs with whatever gait they keep. `haste` runs from
// 0 at a stand to 1 at full speed.
pub fn Pose.over(feet: [Foot], haste: F64, time: Int) -> Pose {
  hind = mean_lift(feet[..feet.size / 2])
  fore = mean_lift(feet[feet.size / 2..])
  rocking = if feet.size > 2 { hind - fore } else { 0.0 }
  Pose {
    feet,
    rise: mean_lift(feet) * 0.5 * haste - 5.0 * haste,
    pitch: rocking * 0.3 * haste,
    nod: 9.0 + 6.0 * haste + rocking * 0.25 - fore * 0.15,
    tail: 52.0 * haste + rocking * 0.5 + 5.0 * wave(time, 1700),
  }
}

fn mean_lift(feet: [Foot]) -> F64 { feet.sum(foot => foot.lift) / F64(max(feet.size, 1)) }

// Goes smoothly from 0 to 1, and stays there.
pub fn ease(progress: F64) -> F64 { (1.0 - (pi * progress.clamp(0.0, 1.0)).cos()) / 2.0 }

// Swings between -1 and 1.
pub fn wave(time: Int, period: Int) -> F64 { (2.0 * pi * F64(time % period) / F64(period)).sin() }
