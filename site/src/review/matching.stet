// Decides which tap was meant for which footfall.
//
// Taking the nearest footfall isn't enough. Someone who is steadily late for a canter would have
// each tap counted as early for the next beat. So this looks at the whole take, and finds the
// matching that earns the player the most points.

// A tap counts for a footfall if it's at most this far from it, in milliseconds.
pub const tolerance = 120

// A tap that's dead on earns this. It loses a point for each millisecond that it's off.
pub const full_points = 240

// A tap and its footfall, as positions in their lists.
pub data Pair { tap: Int, footfall: Int }

pub fn match_taps(taps: [Int], footfalls: [Int]) -> List<Pair> {
  // Each tap is matched to at most one footfall, and each footfall to at most one tap.
  claim every a in 0..result.size {
    every b in 0..a {
      result[a].tap != result[b].tap and result[a].footfall != result[b].footfall
    }
  }

  claim is_allowed(result, taps, footfalls)

  // The player is never cheated: no other matching would have earned more.
  claim every other: List<Pair> {
    if is_allowed(other, taps, footfalls) {
      earned(other, taps, footfalls) <= earned(result, taps, footfalls)
    }
  }

  best = best_totals(taps, footfalls)
  var pairs = List<Pair>(), tap = 0, footfall = 0
  while tap < taps.size and footfall < footfalls.size {
    invariant every pair in pairs { pair.tap < tap and pair.footfall < footfall }

    // Each move stays on a path to the best total.
    invariant earned(pairs, taps, footfalls) + most(taps, footfalls, tap, footfall)
      == most(taps, footfalls, 0, 0)

    if best[tap][footfall] == best[tap + 1][footfall] {
      tap += 1
    } else if best[tap][footfall] == best[tap][footfall + 1] {
      footfall += 1
    } else {
      pairs.push(Pair { tap, footfall })
      tap += 1
      footfall += 1
    }
  }

  prove every other: List<Pair> {
    if is_allowed(other, taps, footfalls) {
      earned(other, taps, footfalls) <= most(taps, footfalls, 0, 0)
    }
  } by {
    if is_allowed(other, taps, footfalls) { none_earns_more(other, taps, footfalls, 0, 0) }
  }

  pairs
}

// What a tap earns for being this early or late.
pub fn points(offset: Int) -> Int {
  if offset.abs() <= tolerance { full_points - offset.abs() } else { 0 }
}

// The most that can be earned from each tap and each footfall onward.
fn best_totals(taps: [Int], footfalls: [Int]) -> List<List<Int>> {
  claim result.size == taps.size + 1
  claim every tap in 0..=taps.size { is_best_row(result[tap], taps, footfalls, tap) }

  var best = List.filled(taps.size + 1, List.filled(footfalls.size + 1, 0))
  for tap in reverse 0..taps.size { best[tap] = best_row(taps, footfalls, tap, best[tap + 1]) }

  best
}

fn best_row(taps: [Int], footfalls: [Int], tap: Int, next_row: [Int]) -> List<Int> {
  proved require 0 <= tap < taps.size and is_best_row(next_row, taps, footfalls, tap + 1)
  claim is_best_row(result, taps, footfalls, tap)

  var row = List.filled(footfalls.size + 1, 0)
  for footfall in reverse 0..footfalls.size {
    // The row is filled from its end, and each cell takes the same three choices as `most`.
    invariant every done in footfall + 1..=footfalls.size {
      row[done] == most(taps, footfalls, tap, done)
    }

    if_paired = points(taps[tap] - footfalls[footfall]) + next_row[footfall + 1]
    row[footfall] = max(if_paired, max(next_row[footfall], row[footfall + 1]))
  }

  row
}

// A matching pairs real taps with real footfalls that are close enough, and keeps both in order.
pub spec fn is_allowed(pairs: [Pair], taps: [Int], footfalls: [Int]) -> Bool {
  (every pair in pairs {
    0 <= pair.tap < taps.size
      and 0 <= pair.footfall < footfalls.size
      and -120 <= taps[pair.tap] - footfalls[pair.footfall] <= 120
  })
    and (every a in 0..pairs.size {
      every b in 0..a {
        pairs[b].tap < pairs[a].tap and pairs[b].footfall < pairs[a].footfall
      }
    })
}

pub spec fn earned(pairs: [Pair], taps: [Int], footfalls: [Int]) -> Int {
  pairs.sum(pair => worth(taps, footfalls, pair.tap, pair.footfall))
}

spec fn worth(taps: [Int], footfalls: [Int], tap: Int, footfall: Int) -> Int {
  offset = (taps.get(tap) else 0) - (footfalls.get(footfall) else 0)
  if 0 <= offset <= 120 { 240 - offset } else if -120 <= offset < 0 { 240 + offset } else { 0 }
}

// The best total from this tap and this footfall on: pair the two, or pass over one of them.
spec fn most(taps: [Int], footfalls: [Int], tap: Int, footfall: Int) -> Int {
  claim result >= 0
  decreases max(taps.size - tap, 0) + max(footfalls.size - footfall, 0)

  if tap >= taps.size or footfall >= footfalls.size { return 0 }
  max(
    worth(taps, footfalls, tap, footfall) + most(taps, footfalls, tap + 1, footfall + 1),
    max(most(taps, footfalls, tap + 1, footfall), most(taps, footfalls, tap, footfall + 1)),
  )
}

spec fn is_best_row(row: [Int], taps: [Int], footfalls: [Int], tap: Int) -> Bool {
  row.size == footfalls.size + 1
    and (every footfall in 0..row.size { row[footfall] == most(taps, footfalls, tap, footfall) })
}

// This steps along the two lists to a matching's first pair, and then goes on with the rest.
proof fn none_earns_more(pairs: [Pair], taps: [Int], footfalls: [Int], tap: Int, footfall: Int) {
  require is_allowed(pairs, taps, footfalls)
  require every pair in pairs { pair.tap >= tap and pair.footfall >= footfall }
  claim earned(pairs, taps, footfalls) <= most(taps, footfalls, tap, footfall)
  decreases max(taps.size - tap, 0) + max(footfalls.size - footfall, 0)

  first = pairs.first() else return
  if tap < first.tap {
    none_earns_more(pairs, taps, footfalls, tap + 1, footfall)
  } else if footfall < first.footfall {
    none_earns_more(pairs, taps, footfalls, tap, footfall + 1)
  } else {
    none_earns_more(pairs[1..], taps, footfalls, tap + 1, footfall + 1)
  }
}
