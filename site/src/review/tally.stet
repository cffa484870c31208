// The figures for a stretch of film.
import ./matching { full_points, points }

// How late each footfall's tap was, or none if it was missed, and how many taps had no footfall.
pub data Tally { offsets: List<Int?>, strays: Size }

pub fn Tally.hits(self) -> Int { @offsets.count(offset => offset is not none) }

// How late the hits were on average, in milliseconds. It's negative if they were early.
pub fn Tally.drift(self) -> Int? {
  if @hits() == 0 { return none }
  @offsets.sum(offset => offset else 0) / @hits()
}

// A percentage, rounded down. A stray tap costs as much as a missed footfall would, so that
// drumming as fast as possible doesn't pay.
pub fn Tally.score(self) -> Int {
  claim 0 <= result <= 100
  claim (result == 100) == (@strays == 0 and @offsets.all(offset => offset == some(0)))
  claim if @offsets.size + @strays > 0 { result * (@offsets.size + @strays) <= 100 * @hits() }

  chances = @offsets.size + @strays
  if chances == 0 { return 100 }
  var earned = 0
  for done, offset in @offsets {
    invariant 0 <= earned <= full_points * @offsets[..done].count(it => it is not none)
    invariant (earned == full_points * done) == @offsets[..done].all(it => it == some(0))

    if offset is some(late) { earned += points(late) }
  }

  100 * earned / (full_points * chances)
}
