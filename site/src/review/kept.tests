fn through_storage(taps: [Int]) -> List<Int>? {
  kept = try json.try_decode<KeptTake>(json.encode(KeptTake { taps }))
  kept.track(31_760)?.taps
}

test "a kept take has every tap's time" (first: u16, rest: List<u16>) {
  made = Track(([first] + rest).map(time => Int(time) % 31_761))
  expect through_storage(made.taps) == made.taps
}

test "a kept take can have a tap at either end of its film, and more than a link can" {
  expect through_storage([0, 31_760]) == [0, 31_760]
  expect through_storage(List.filled(4001, 7))?.size == 4001
}

test "taps that can't have been kept are refused" {
  taps: List<Int> = each([], [-1], [31_761], [1650, 1200])
  expect through_storage(taps) is none
}
