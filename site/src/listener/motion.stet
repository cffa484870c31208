// Animates an imagined animal. A hoof lands on each tap. Between taps, the next hoof swings toward
// the moment that the rhythm promises, and hangs in the air if the tap is late.
import ../horse/pose { Foot, Pose, ease, impact_after, wave }
import ./animal { Animal }

// How far the animal moves with each step.
const step_length = 54.0

// If a tap is this overdue, the animal puts its feet down quietly and stands.
const stopping_time = 700

pub fn pose_at(animal: Animal, time: Int) -> Pose {
  build = animal.build
  vigor = 1.0 - ease(F64(overdue(animal, time) - 250) / F64(stopping_time - 250))
  feet = build.legs.map(beat => {
    foot = foot_at(animal, beat, time)
    Foot { ..foot, reach: foot.reach * vigor, lift: foot.lift * vigor }
  })

  var pose = Pose.over(feet, haste(animal) * vigor, time)
  pose.nod += 30.0 * ease(F64(overdue(animal, time) - 1500) / 900.0)
  if feet.size <= 2 { pose.rise += feet.map(foot => foot.lift).min() else 0.0 }
  if build.sore_leg is some(leg) { limp(edit pose, leg, vigor) }
  if build.species == :drunk { stagger(edit pose, time) }
  pose
}

pub fn has_stopped(animal: Animal, time: Int) -> Bool { overdue(animal, time) >= stopping_time }

pub fn distance(animal: Animal, time: Int) -> F64 {
  step_length * (F64(animal.steps) + into_step(animal, time) / F64(next_gap(animal)))
}

fn next_gap(animal: Animal) -> Int { animal.build.gaps[animal.beat] }

fn overdue(animal: Animal, time: Int) -> Int { time - animal.landed - next_gap(animal) }

// The time since the latest tap. It stops short of the next beat, which only a tap can bring.
fn into_step(animal: Animal, time: Int) -> F64 {
  min(F64(time - animal.landed), F64(next_gap(animal)) * 0.9)
}

fn haste(animal: Animal) -> F64 {
  (1.25 - F64(animal.build.gaps.sum()) / 1700.0).clamp(0.2, 1.0)
}

// The foot that lands on `beat`.
fn foot_at(animal: Animal, beat: Int, time: Int) -> Foot {
  gaps = animal.build.gaps
  now = F64(gaps[..animal.beat].sum()) + into_step(animal, time)
  phase = ((now - F64(gaps[..beat].sum())) / F64(gaps.sum())).floor_mod(1.0)
  on_ground = 0.68 - 0.36 * haste(animal)

  // Legs that are crowded together take shorter steps.
  reach = if animal.build.legs.size > 4 { 28.0 } else { 40.0 }
  if phase >= on_ground {
    height = 22.0 + 20.0 * haste(animal)
    return Foot.swinging(-reach, reach, height, (phase - on_ground) / (1.0 - on_ground))
  }

  impact = if beat == animal.beat { impact_after(time - animal.landed) } else { 0.0 }
  Foot { reach: reach * (1.0 - 2.0 * phase / on_ground), impact }
}

// The horse lurches down onto the sore leg, and throws its head up.
fn limp(edit pose: Pose, leg: Int, vigor: F64) {
  wince = (1.0 - pose.feet[leg].lift / 25.0).clamp(0.0, 1.0) * vigor
  pose.sore_leg = leg
  pose.rise -= 10.0 * wince
  pose.pitch += (if leg < 2 { -6.0 } else { 6.0 }) * wince
  pose.nod += 10.0 * vigor - 28.0 * wince
}

fn stagger(edit pose: Pose, time: Int) {
  pose.rise -= 10.0
  pose.pitch += 9.0 * wave(time, 1900)
  pose.nod += 16.0 * wave(time, 1300)
  for leg, edit foot in pose.feet { foot.reach += 16.0 * wave(time + leg * 700, 2300) }
}
