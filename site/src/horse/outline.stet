// The shapes of a horse with any number of legs, as SVG paths. It faces right, the origin is on the
// ground under its middle, and y points down.
import ./pose { Foot, Pose }

pub data Point { x: F64, y: F64 }
pub Point is vector

// The body pitches about this height.
pub const middle = -130.0

pub data Leg { outline: Text, shin: Text, hoof: Point, curl: F64 }

// How much longer each end of the body has to be, to make room for the legs.
pub fn stretch(leg_count: Int) -> F64 { 22.0 * F64(max(leg_count.ceil_div(2) - 2, 0)) }

pub fn body(stretch: F64) -> Text {
  "M {34.0 + stretch} -167 c -14 6 -24 10 -36 10 h {-2.0 * stretch} c -10 0 -18 -3 -28 -6"
    + " c -26 -7 -51 4 -51 33 c 0 18 12 30 30 30 c 10 -2 17 -7 26 -5 c 8 3 18 8 32 10"
    + " h {2.0 * stretch} c 14 2 28 2 41 -1 c 18 -3 28 -16 27 -34 c -2 -20 -20 -35 -41 -37 z"
}

pub fn leg(pose: Pose, index: Int) -> Leg {
  foot = pose.feet[index]
  pairs = pose.feet.size.ceil_div(2)
  is_hind = index / 2 < max(pairs / 2, 1)
  x = attachment(index / 2, pairs, stretch(pose.feet.size)) - 7.0 * F64(index % 2)
  if is_hind { hind_leg(pose, x, foot) } else { foreleg(pose, x, foot) }
}

fn attachment(pair: Int, pairs: Int, stretch: F64) -> F64 {
  if pairs == 1 { return 4.0 }
  -50.0 - stretch + (100.0 + 2.0 * stretch) * F64(pair) / F64(pairs - 1)
}

fn hind_leg(pose: Pose, x: F64, foot: Foot) -> Leg {
  hip = carried(pose, Point { x: x - 2.0, y: -130.0 })
  stifle = carried(pose, Point { x: x + 6.0 + foot.reach * 0.4, y: -98.0 - foot.lift * 0.15 })
  ankle = Point { x: x - 12.0 + foot.reach, y: -13.0 - foot.lift }
  hock = joint(stifle, ankle, -45.5)
  Leg {
    outline: bone(hip, 26.0, stifle, 16.0) + bone(stifle, 16.0, hock, 6.5) + shin(hock, ankle),
    shin: line(hock, ankle),
    hoof: ankle,
    curl: foot.lift * 2.0,
  }
}

fn foreleg(pose: Pose, x: F64, foot: Foot) -> Leg {
  shoulder = carried(pose, Point { x: x + 2.0, y: -128.0 })
  elbow = carried(pose, Point { x: x - 3.0 + foot.reach * 0.35, y: -98.0 - foot.lift * 0.1 })
  ankle = Point { x: x - 4.0 + foot.reach, y: -13.0 - foot.lift }
  knee = joint(elbow, ankle, 42.7)
  Leg {
    outline: bone(shoulder, 19.0, elbow, 11.5) + bone(elbow, 11.5, knee, 6.0) + shin(knee, ankle),
    shin: line(knee, ankle),
    hoof: ankle,
    curl: foot.lift * 2.6,
  }
}

// Where a point of the body is, once the body has risen and pitched.
fn carried(pose: Pose, point: Point) -> Point {
  angle = pose.pitch.to_radians()
  above = point.y - middle
  Point {
    x: point.x * angle.cos() - above * angle.sin(),
    y: middle - pose.rise + point.x * angle.sin() + above * angle.cos(),
  }
}

// Where two bones of this length meet. It bends forward, or backward if the length is negative. A
// leg that can't reach is stretched, so that its hoof stays on the ground.
fn joint(top: Point, bottom: Point, length: F64) -> Point {
  half = (bottom - top) / 2.0
  bend = max(length * length - half.x * half.x - half.y * half.y, 0.0).sqrt().copysign(length)
  top + half + across(half) * bend
}

// A unit vector at right angles. For a limb that hangs down, it points forward.
fn across(along: Point) -> Point {
  Point { x: along.y, y: -along.x } / max(along.x.hypot(along.y), 0.001)
}

fn shin(top: Point, ankle: Point) -> Text {
  narrowest = top + (ankle - top) * 0.4
  bone(top, 6.0, narrowest, 4.0) + bone(narrowest, 4.0, ankle, 5.0)
}

// A tapering bar with round ends.
fn bone(a: Point, a_radius: F64, b: Point, b_radius: F64) -> Text {
  side = across(b - a)
  "M {(a + side * a_radius).text()} L {(b + side * b_radius).text()}"
    + " A {b_radius} {b_radius} 0 0 1 {(b - side * b_radius).text()}"
    + " L {(a - side * a_radius).text()}"
    + " A {a_radius} {a_radius} 0 0 1 {(a + side * a_radius).text()} Z "
}

fn line(a: Point, b: Point) -> Text { "M {a.text()} L {b.text()}" }

pub fn Point.text(self) -> Text { "{@x.to_fixed(1)} {@y.to_fixed(1)}" }
