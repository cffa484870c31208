import ./helpers { tapped }
import ./listener { imagine }

fn horse(taps: [Int]) -> Animal { imagine(taps)?.horse else panic("nothing was imagined") }

fn landing(animal: Animal, time: Int) -> List<Bool> {
  pose_at(animal, time).feet.map(foot => foot.impact == 1.0 and foot.lift == 0.0)
}

test "a trot lands one diagonal on a tap, and the other on the next" {
  expect landing(horse(tapped([300], 6)), 1800) == [true, false, false, true]
  expect landing(horse(tapped([300], 7)), 2100) == [false, true, true, false]
}

test "the next hoof waits in the air for a late tap, and then the horse stands" {
  trotter = horse(tapped([300], 6))
  expect pose_at(trotter, 2200).feet[1].lift > 5.0 and not has_stopped(trotter, 2799)
  expect pose_at(trotter, 2800).feet.all(foot => foot.lift == 0.0) and has_stopped(trotter, 2800)
  expect distance(trotter, 2200) == distance(trotter, 9000)
}

test "any taps give a pose that can be drawn, with a hoof landing on the last" (
  gaps: List<u8>,
  later: u16,
) {
  taps = tapped(gaps.map(gap => Int(gap) * 4), 3)
  animal = horse(taps)
  expect landing(animal, animal.landed).has(true)
  pose = pose_at(animal, animal.landed + later)
  expect pose.feet.all(foot => foot.reach.abs() <= 56.0 and 0.0 <= foot.lift <= 42.0)
  expect pose.rise.is_finite() and pose.pitch.is_finite() and pose.nod.is_finite()
}
