// Finds the slip that suits a take best.
import ../film/reel { Reel }
import ../track { Track }
import ./advice { Advice }
import ./director { review }
import ./sync { compare }
import ./tape { Slip, Tape, most_slip, slip_step }

// The director mentions a slip that would gain at least this many points.
const worthwhile_gain = 10

pub data Lineup { slip: Slip, score: Int }

pub fn line_up(recorded: Track, reel: Reel) -> Lineup {
  claim result.score == score_with(result.slip, recorded, reel)

  // No slip scores more. A tie goes to the smaller slip, and then to the earlier.
  claim every other: Slip {
    result.is_as_good_as(other, score_with(other, recorded, reel))
  }

  var best = Lineup { slip: 0, score: score_with(0, recorded, reel) }
  for steps in 1..=most_slip / slip_step {
    // The slips are tried from the smallest out, so the first to reach a score wins its ties.
    invariant best.score == score_with(best.slip, recorded, reel) and best.slip.abs() < steps * 10
    invariant every other: Slip {
      if other.abs() < steps * 10 { best.is_as_good_as(other, score_with(other, recorded, reel)) }
    }

    best = best.or_better(-steps * slip_step, recorded, reel)
    best = best.or_better(steps * slip_step, recorded, reel)
  }

  best
}

fn Lineup.or_better(self, slip: Slip, recorded: Track, reel: Reel) -> Lineup {
  score = score_with(slip, recorded, reel)
  if score > @score { Lineup { slip, score } } else { self }
}

// The advice for a track that has this slip and this score now, if lining it up is worth a mention.
pub fn Lineup.advice(self, slip: Slip, score: Int) -> Advice? {
  claim (result is not none) == (@score >= score + 10)
  claim if result is some(advice) { advice.lag == slip - @slip and advice.score == @score }

  if @score - score < worthwhile_gain { return none }
  Advice { lag: slip - @slip, score: @score }
}

// This leaves out the director's notes, which take most of a review's time.
fn score_with(slip: Slip, recorded: Track, reel: Reel) -> Int {
  claim if review(reel, Tape { recorded, slip }.track(reel.length), none) returns reviewed {
    if reviewed.tally.score() returns score { result == score }
  }

  compare(Tape { recorded, slip }.track(reel.length).taps, reel.footfall_times()).tally().score()
}

spec fn Lineup.is_as_good_as(self, other: Int, score: Int) -> Bool {
  if score != @score { return score < @score }
  @slip.abs() < other.abs() or @slip.abs() == other.abs() and @slip <= other
}
