// The animal that a rhythm implies.
import ./rhythm { Rhythm, ends_in_rest, mean }
import ./species { Species }

// No hoof is swung faster than this, however close the taps are.
const shortest_gap = 40

// `gaps` has the time from each beat of the animal's stride to the next. `legs` has the beat that
// each leg lands on. They're listed from the tail forward, with each near leg before its far one.
pub type Build {
  pub readonly species: Species,
  pub readonly gaps: List<Int>,
  pub readonly legs: List<Int>,
  pub readonly sore_leg: Int? = none,
}
  // Every beat takes some time and has a leg to land on it, and every leg has a beat.
  claim every gap in @gaps { gap > 0 }
  claim every beat in 0..@gaps.size { @legs.has(beat) }
  claim every beat in @legs { 0 <= beat < @gaps.size }
  claim if @sore_leg is some(leg) { 0 <= leg < @legs.size }

// An animal in mid-stride. Its latest step was on `beat`, and landed at the time `landed`.
pub type Animal {
  pub readonly build: Build,
  pub readonly beat: Int,
  pub readonly landed: Int,
  pub readonly steps: Int,
}
  claim 0 <= @beat < @build.gaps.size

// `taps` are all of this animal's steps. The rhythm was heard `taps_ago` before the latest one.
pub fn Animal.new(rhythm: Rhythm, taps: [Int], taps_ago: Size) -> Animal {
  match rhythm {
    :even(gap) => even_build(gap).stepping(taps, taps.size - 1)
    :uneven(cycle) => uneven_build(cycle.gaps).stepping(taps, cycle.beat + taps_ago)
  }
}

// Before there's a rhythm to go on, each of the first four clops is one more leg.
pub fn Animal.guess(taps: [Int]) -> Animal {
  gap = if taps.size > 1 { taps[taps.size - 1] - taps[taps.size - 2] } else { 450 }
  rippling(:unsure, List.filled(min(taps.size, 4), gap.clamp(200, 700)))
    .stepping(taps, taps.size - 1)
}

pub fn Animal.drunk(taps: [Int]) -> Animal {
  rippling(:drunk, [300, 300, 300, 300]).stepping(taps, taps.size - 1)
}

fn Build.stepping(self, taps: [Int], beats_taken: Size) -> Animal {
  Animal {
    build: self,
    beat: beats_taken % @gaps.size,
    landed: taps[taps.size - 1],
    steps: taps.size,
  }
}

// Slow feet sound big, and feet that are too quick for one horse sound like more legs.
fn even_build(gap: Int) -> Build {
  match gap {
    750.. => rippling(:giant, List.filled(4, gap))
    370..750 => rippling(:walker, List.filled(4, gap))
    225..370 => Build { species: :trotter, gaps: [gap, gap], legs: [0, 1, 1, 0] }
    175..225 => rippling(:spare_legs, List.filled(6, gap))
    135..175 => rippling(:spare_legs, List.filled(8, gap))
    else => rippling(:centipede, List.filled(12, max(gap, shortest_gap)))
  }
}

fn uneven_build(heard: [Int]) -> Build {
  gaps = heard.map(gap => max(gap, shortest_gap))
  match gaps {
    [short, long] if long * 2 >= short * 5 => rippling(:biped, gaps)
    [_, _] => limping(gaps, [0, 1, 1, 0])
    [_, _, _] if ends_in_rest(gaps) => Build { species: :canterer, gaps, legs: [1, 0, 2, 1] }
    [_, _, _] => rippling(:tripod, gaps)
    [a, b, c, _] if ends_in_rest(gaps) and mean([a, b, c]) < 280 => Build {
      species: :galloper,
      gaps,
      legs: [1, 0, 3, 2],
    }
    [_, _, _, _] => limping(gaps, [0, 2, 1, 3])
    else => rippling(:spare_legs, gaps)
  }
}

// A leg for each beat. The steps run up the near side and then up the far side, as in a walk.
fn rippling(species: Species, gaps: [Int]) -> Build {
  proved require gaps.all(gap => gap > 0)
  claim result.legs.size == gaps.size

  near_legs = gaps.size.ceil_div(2)
  legs = List.filled_by(gaps.size, leg => leg / 2 + leg % 2 * near_legs)
  prove every beat in 0..gaps.size { legs.has(beat) } by {
    prove legs[if beat < near_legs { 2 * beat } else { 2 * (beat - near_legs) + 1 }] == beat
  }

  Build { species, gaps, legs }
}

// A horse hurries off a sore foot, so that's the one that lands before the shortest gap.
fn limping(gaps: [Int], legs: [Int]) -> Build {
  proved require gaps.all(gap => gap > 0) and legs.all(beat => 0 <= beat < gaps.size)
  proved require every beat in 0..gaps.size { legs.has(beat) }

  hurried = gaps.find_min_by(gap => gap) else panic("a cycle has gaps")
  Build { species: :limper, gaps, legs, sore_leg: legs.find_last(hurried) }
}
