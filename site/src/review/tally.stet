// The figures for a stretch of film.
import ./matching { full_points, points }

// How late each footfall's tap was, or none if it was missed, and how many taps had no footfall.
pub data Tally { offsets: List<Int?>, strays: Size }

pub fn Tally.hits(self) -> Int { @offsets.count(offset => offset is not none) }

// How late the hits were on average, in milliseconds. It's negative if they were early.
pub fn Tally.drift(self) -> Int? {
  claim (result is none) == @offsets.all(offset => offset is none)
  claim if result is some(drift) {
    (drift * @hits() - @offsets.sum(offset => offset else 0)).abs() < @hits()
  }

  if @hits() == 0 { return none }
  @offsets.sum(offset => offset else 0) / @hits()
}

// A percentage, rounded down. A stray tap costs as much as a missed footfall would, so that
// drumming as fast as possible doesn't pay.
pub fn Tally.score(self) -> Int {
  // It's the points earned, out of 240 for each footfall and each stray, rounded down.
  spec out_of = 240 * (@offsets.size + @strays)
  claim if out_of > 0 {
    result * out_of <= 100 * @offsets.sum(credit) < (result + 1) * out_of
  }

  claim 0 <= result <= 100
  claim (result == 100) == (@strays == 0 and @offsets.all(offset => offset == some(0)))
  claim if @offsets.size + @strays > 0 { result * (@offsets.size + @strays) <= 100 * @hits() }

  // However ragged the hits were, they get at least half marks.
  claim if @offsets.size + @strays > 0 {
    (result + 1) * (@offsets.size + @strays) > 50 * @offsets.count(is_close)
  }

  chances = @offsets.size + @strays
  if chances == 0 { return 100 }
  var earned = 0
  for done, offset in @offsets {
    invariant 0 <= earned <= full_points * @offsets[..done].count(it => it is not none)
    invariant (earned == full_points * done) == @offsets[..done].all(it => it == some(0))

    if offset is some(late) { earned += points(late) }
  }

  100 * earned / (full_points * chances)
}

// Nobody gains by an extra clop, by missing a footfall, or by being further from it.
pub proof fn worse_never_scores_more(worse: Tally, better: Tally) {
  require worse.offsets.size == better.offsets.size and worse.strays >= better.strays
  require every i in 0..worse.offsets.size {
    if worse.offsets[i] is some(far) { better.offsets[i] is some(near) and near.abs() <= far.abs() }
  }

  claim worse.score() <= better.score()
}

// The README's rule for one footfall: a hit earns 240, less one for each millisecond that it's off.
pub spec fn credit(offset: Int?) -> Int {
  if offset is some(late) and -120 <= late <= 120 { 240 - max(late, -late) } else { 0 }
}

spec fn is_close(offset: Int?) -> Bool { offset is some(late) and -120 <= late <= 120 }
