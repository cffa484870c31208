// Finds the pattern in the latest taps, with room for the unsteadiness of real fingers.

// A silence longer than this is a stop, and no rhythm runs across it.
const longest_gap = 2000

const longest_cycle = 8

// The most taps that it can take to hear a rhythm.
const taps_needed = 2 * longest_cycle + 1

// A second horse's hoof lands at most this long after the first's.
pub const longest_echo = 110

pub type Rhythm =
  | even(gap: Int)
  // The gap after each beat of the cycle, with the longest last, and the beat of the latest tap.
  | uneven(gaps: List<Int>, beat: Int)

pub fn find_rhythm(taps: [Int]) -> Rhythm? {
  gaps = gaps_since_stop(last_few(taps, taps_needed))

  // Cycles come first, since the quick part of a long cycle is even too.
  for beats in 2..=longest_cycle {
    if find_cycle(gaps, beats) is some(rhythm) { return rhythm }
  }

  find_pulse(gaps)
}

// Whether one gap, the last, stands out as a rest after a run of quicker beats.
pub fn ends_in_rest(gaps: [Int]) -> Bool {
  rest = gaps.last() else return false
  run = gaps[..gaps.size - 1]
  run.all(gap => gap * 4 <= rest * 3) and run.sum() * 3 <= rest * 2 * run.size
}

pub fn mean(numbers: [Int]) -> Int { numbers.sum() / numbers.size }

fn last_few(numbers: [Int], count: Int) -> [Int] { numbers[max(numbers.size - count, 0)..] }

fn gaps_since_stop(taps: [Int]) -> List<Int> {
  var gaps = List<Int>()
  for i in 1..taps.size {
    gap = taps[i] - taps[i - 1]
    if gap > longest_gap { gaps.clear() } else { gaps.push(gap) }
  }

  gaps
}

fn find_pulse(gaps: [Int]) -> Rhythm? {
  if gaps.size < 4 { return none }
  latest = last_few(gaps, 4)
  usual = mean(latest)
  if latest.any(gap => (gap - usual).abs() > max(usual / 5, 35)) { return none }
  :even(usual)
}

fn find_cycle(gaps: [Int], beats: Int) -> Rhythm? {
  // A long gap and a short one come up twice by chance too often, so they need a third hearing.
  repeats = if beats == 2 { 3 } else { 2 }
  if gaps.size < beats * repeats { return none }
  latest = last_few(gaps, beats * repeats)
  var cycle = List.filled_by(beats, beat => {
    mean(List.filled_by(repeats, repeat => latest[repeat * beats + beat]))
  })

  for i, gap in latest {
    usual = cycle[i % beats]
    if (gap - usual).abs() > 25 + usual / 10 { return none }
  }

  // The latest tap starts the cycle as it was heard. Turn it so that its longest gap comes last.
  turn = (try cycle.find_max_by(gap => gap)) + 1
  cycle.rotate_left(turn % beats)
  if not is_striking(cycle) { return none }
  :uneven(cycle, (beats - turn) % beats)
}

// Whether anyone would notice that this cycle isn't even. Nobody counts more than four beats unless
// a rest marks them off.
fn is_striking(cycle: [Int]) -> Bool {
  shortest = cycle.min() else return false
  longest = cycle[cycle.size - 1]
  match cycle.size {
    2 => longest * 10 >= shortest * 14 and shortest > longest_echo
    3 | 4 => longest * 10 >= shortest * 16
    else => ends_in_rest(cycle)
  }
}

// For each tap, whether it's on the heels of another, too soon to be the same animal's next step.
pub fn find_echoes(taps: [Int]) -> List<Bool> {
  var echoes = List.filled(taps.size, false)
  for i in 1..taps.size {
    gap = taps[i] - taps[i - 1]
    gap_before = if i > 1 { taps[i - 1] - taps[i - 2] } else { longest_gap }
    stands_apart = gap_before * 10 >= gap * 16 and gap_before + gap >= 170
    echoes[i] = gap <= longest_echo and stands_apart and not echoes[i - 1]
  }

  echoes
}
