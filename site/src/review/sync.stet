// How a track lines up with the footfalls, seen from each side.
import ./matching { earned, match_taps }
import ./tally { Tally, credit }

// `offsets` has how late each footfall's tap was, or none if it was missed. `is_stray` says of each
// tap whether it was left without a footfall.
pub data Sync { offsets: List<Int?>, is_stray: List<Bool> }

pub fn compare(taps: [Int], footfalls: [Int]) -> Sync {
  claim result.offsets.size == footfalls.size and result.is_stray.size == taps.size

  // Nothing is counted twice: there are as many footfalls with a tap as taps with a footfall.
  claim result.offsets.count(offset => offset is not none)
    == result.is_stray.count(is_stray => not is_stray)

  // Every pair in the best matching is credited, with its true offset.
  claim every pair in match_taps(taps, footfalls) {
    result.offsets[pair.footfall] == some(taps[pair.tap] - footfalls[pair.footfall])
      and not result.is_stray[pair.tap]
  }

  // Nothing else is, so the points that are credited are just those of that matching.
  claim result.offsets.count(offset => offset is not none) == match_taps(taps, footfalls).size
  claim result.offsets.sum(credit) == earned(match_taps(taps, footfalls), taps, footfalls)

  // A footfall is only credited with a tap that was really made, and was close to it.
  claim every i in 0..footfalls.size {
    if result.offsets[i] is some(offset) {
      -120 <= offset <= 120 and taps.has(footfalls[i] + offset)
    }
  }

  var offsets = List<Int?>.filled(footfalls.size, none), is_stray = List.filled(taps.size, true)
  pairs = match_taps(taps, footfalls)
  for done, pair in pairs {
    invariant every later in done..pairs.size {
      offsets[pairs[later].footfall] is none and is_stray[pairs[later].tap]
    }

    offsets[pair.footfall] = taps[pair.tap] - footfalls[pair.footfall]
    is_stray[pair.tap] = false
  }

  Sync { offsets, is_stray }
}

pub fn Sync.tally(self) -> Tally {
  Tally { offsets: @offsets, strays: @is_stray.count(is_stray => is_stray) }
}
