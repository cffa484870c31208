// Finds the pattern in the latest taps, with room for the unsteadiness of real fingers.

// A silence longer than this is a halt, and no rhythm runs across it.
const longest_gap = 2000

const longest_cycle = 8

// The most taps that it can take to hear a rhythm.
const taps_needed = 3 * longest_cycle + 1

// A second horse's hoof lands at most this long after the first's.
pub const longest_echo = 110

// The gap after each beat, with the longest last, and the beat that the latest tap fell on.
pub data Cycle { gaps: List<Int>, beat: Int } where 0 <= beat < gaps.size
pub type Rhythm = even(gap: Int) | uneven(Cycle)

pub fn find_rhythm(taps: [Int]) -> Rhythm? {
  claim if taps.size < 5 { result is none }

  gaps = latest_gaps(taps)

  // Cycles come first, since the quick part of a long cycle is even too.
  for beats in 2..=longest_cycle {
    // A run and a rest is plain at its second hearing. Any other figure comes up twice by chance
    // too often, so it needs a third.
    if beats > 2 and find_cycle(gaps, beats, 2) is some(cycle) and has_long_rest(cycle.gaps) {
      return :uneven(cycle)
    }

    if beats <= 4 and find_cycle(gaps, beats, 3) is some(cycle) and is_lopsided(cycle.gaps) {
      return :uneven(cycle)
    }
  }

  find_pulse(gaps)
}

// Any figure that has come round three times. Unsteady fingers make these by chance in the midst of
// a plainer rhythm, so it's only worth asking when there's none of those to hold on to.
pub fn find_faint_rhythm(taps: [Int]) -> Rhythm? {
  gaps = latest_gaps(taps)
  for beats in 2..=longest_cycle {
    if find_cycle(gaps, beats, 3) is some(cycle) { return :uneven(cycle) }
  }

  none
}

// Whether one gap, the last, stands out as a rest after an even run of quicker beats. It has to be
// at least as far from the run's gaps as they are from each other.
pub fn ends_in_rest(gaps: [Int]) -> Bool {
  rest = gaps.last() else return false
  run = gaps[..gaps.size - 1]
  shortest = run.min() else return false
  longest = run.max() else return false
  usual = mean(run)
  rest - longest >= longest - shortest and run.all(gap => (gap - usual).abs() <= usual / 5)
}

fn has_long_rest(gaps: [Int]) -> Bool {
  ends_in_rest(gaps) and gaps[gaps.size - 1] * 10 >= mean(gaps[..gaps.size - 1]) * 16
}

pub fn mean(numbers: [Int]) -> Int { numbers.sum() / numbers.size }

// The taps that have come since the latest halt, or all of them if there's been none.
pub fn since_halt(taps: [Int]) -> [Int] {
  for i in reverse 1..taps.size {
    if taps[i] - taps[i - 1] > longest_gap { return taps[i..] }
  }

  taps
}

// The gaps that a rhythm could be heard in. One of two horses can halt while the other goes on, so
// its taps may have a halt among them, though the listener heard none.
fn latest_gaps(taps: [Int]) -> List<Int> {
  run = since_halt(taps.last_items(taps_needed))
  var gaps = List<Int>()
  for i in 1..run.size { gaps.push(run[i] - run[i - 1]) }

  gaps
}

// Four even gaps will do from a standing start. Amid other taps, that happens by chance too often.
fn find_pulse(gaps: [Int]) -> Rhythm? {
  if gaps.size < 4 { return none }
  latest = gaps.last_items(5)
  usual = mean(latest)
  if latest.any(gap => (gap - usual).abs() > max(usual / 5, 35)) { return none }
  :even(usual)
}

fn find_cycle(gaps: [Int], beats: Int, repeats: Int) -> Cycle? {
  if gaps.size < beats * repeats { return none }
  latest = gaps.last_items(beats * repeats)
  var cycle = List.filled_by(beats, beat => {
    mean(List.filled_by(repeats, repeat => latest[repeat * beats + beat]))
  })

  for i, gap in latest {
    usual = cycle[i % beats]
    if (gap - usual).abs() > 25 + usual / 10 { return none }
  }

  // The latest tap starts the cycle as it was heard. Turn it so that its longest gap comes last.
  turn = (try cycle.find_max_by(gap => gap)) + 1
  cycle.rotate_left(turn % beats)
  Cycle { gaps: cycle, beat: (beats - turn) % beats }
}

// Whether anyone would notice that this cycle isn't even. An echo is another horse, and not a limp.
fn is_lopsided(gaps: [Int]) -> Bool {
  shortest = gaps.min() else return false
  longest = gaps[gaps.size - 1]
  if gaps.size == 2 {
    return longest * 10 >= shortest * 14 and shortest > longest_echo
  }

  longest * 10 >= shortest * 16
}

// For each tap, whether it's on the heels of another, too soon to be the same animal's next step.
pub fn find_echoes(taps: [Int]) -> List<Bool> {
  var echoes = List.filled(taps.size, false)
  for i in 1..taps.size {
    gap = taps[i] - taps[i - 1]
    gap_before = if i > 1 { taps[i - 1] - taps[i - 2] } else { longest_gap }
    stands_apart = gap_before * 10 >= gap * 16 and gap_before + gap >= 170
    echoes[i] = gap <= longest_echo and stands_apart and not echoes[i - 1]
  }

  echoes
}
