// Poses the film's horse from the reel's footfalls, so that each hoof is seen to land at exactly
// the time that a tap is judged against.
import ../horse/pose { Foot, Pose, impact_after }
import ./gait { Gait, Hoof }
import ./reel { Footfall, Reel }

const longest_reach = 52.0

// A change of gait can bring a hoof's turn round early, and it still needs this long in the air.
const shortest_swing = 200

pub fn pose_at(reel: Reel, time: Int) -> Pose {
  speed = (reel.distance(time + 50) - reel.distance(time - 50)) * 10.0

  // As the horse stops, it gathers its feet under it.
  spread = min(speed / Gait.walk.speed, 1.0)
  feet = Hoof.all.map(hoof => {
    foot = foot_at(reel, hoof, time)
    Foot { ..foot, reach: foot.reach.clamp(-longest_reach, longest_reach) * spread }
  })

  Pose.over(feet, speed / Gait.canter.speed, time)
}

fn foot_at(reel: Reel, hoof: Hoof, time: Int) -> Foot {
  landed = reel.footfalls.partition_point(footfall => footfall.at <= time)
  last: read Footfall? = reel.footfalls[..landed].last_where(footfall => footfall.hooves.has(hoof))
  upcoming: read Footfall? =
    reel.footfalls[landed..].first_where(footfall => footfall.hooves.has(hoof))
  here = reel.distance(time)
  planted = (last.map(footfall => hoofprint(reel, footfall)) else 0.0) - here
  standing = Foot { reach: planted, impact: last.map(it => impact_after(time - it.at)) else 0.0 }

  next = upcoming else return standing
  usual_lift = next.at - (next.gait.stride - next.gait.stance)
  lifted =
    min(max(usual_lift, last.map(it => it.at + 120) else usual_lift), next.at - shortest_swing)
  if time <= lifted { return standing }

  progress = F64(time - lifted) / F64(next.at - lifted)
  height = 15.0 + next.gait.speed * 0.07
  Foot.swinging(planted, hoofprint(reel, next) - here, height, progress)
}

// A hoof is put down where the horse will be halfway through its time on the ground.
fn hoofprint(reel: Reel, footfall: Footfall) -> F64 {
  reel.distance(footfall.at + footfall.gait.stance / 2)
}
