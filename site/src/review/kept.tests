fn through_storage(taps: [Int]) -> List<Int>? {
  kept = try json.try_decode<KeptTake>(json.encode(KeptTake { taps }))
  kept.tape(31_760)?.recorded.taps
}

test "a kept take has every tap's time" (first: u16, rest: List<u16>) {
  made = Track(([first] + rest).map(time => Int(time) % 31_761))
  expect through_storage(made.taps) == made.taps
}

test "a kept take can have a tap at either end of its film, and more than a link can" {
  expect through_storage([0, 31_760]) == [0, 31_760]
  expect through_storage(List.filled(4001, 7))?.size == 4001
}

test "taps that can't have been kept are refused" {
  taps: List<Int> = each([], [-1], [31_761], [1650, 1200])
  expect through_storage(taps) is none
}

test "a kept take has its slip, and the taps that have slipped off the film" {
  made = Tape { recorded: Track([50, 1200]), slip: -60 }
  expect json.try_decode<KeptTake>(json.encode(KeptTake(made)))?.tape(31_760) == made
}

test "a take that was kept before there were slips has none" {
  expect json.try_decode<KeptTake>(`{"taps":[1200]}`)?.tape(31_760)
    == Tape { recorded: Track([1200]), slip: 0 }
}

test "a slip that can't have been kept is refused" {
  expect json.try_decode<KeptTake>("\{\"taps\":[1200],\"slip\":{each(-310, 5, 310)}}") is none
}
