// Where things are in the frame. The camera pans with the horse, but lets it work its way across.
import ./reel { Passage, Reel }

pub const width = 840.0
pub const height = 525.0

// From the horse's middle to the tip of its tail or its nose, with a little to spare.
const half_horse = 180.0

pub data Span { left: F64, width: F64 }

pub fn horse_x(reel: Reel, time: Int) -> F64 {
  210.0 + 400.0 * reel.distance(time) / reel.distance(reel.length)
}

// How far the ground has slid to the left.
pub fn pan(reel: Reel, time: Int) -> F64 { reel.distance(time) - horse_x(reel, time) }

// The ground that a piece of scenery takes up, if it's to hide the horse for a whole passage.
pub fn cover_span(reel: Reel, passage: Passage) -> Span {
  left = reel.distance(passage.start) - half_horse
  Span { left, width: reel.distance(passage.end) + half_horse - left }
}
