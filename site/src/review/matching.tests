fn pairs_of(taps: [Int], footfalls: [Int]) -> List<(Int, Int)> {
  match_taps(taps, footfalls).map(pair => (pair.tap, pair.footfall))
}

test "of two taps at one footfall, only the closer counts" {
  expect pairs_of([900, 1010], [1000]) == [(1, 0)]
  expect pairs_of([990, 1100], [1000]) == [(0, 0)]
  expect pairs_of([1000, 1000], [1000]).size == 1
}

test "a tap halfway between two footfalls counts for one of them" {
  expect pairs_of([1095], [1000, 1190]).size == 1
}

test "a tap counts up to 120 ms either side" {
  expect pairs_of([880, 2120], [1000, 2000]) == [(0, 0), (1, 1)]
  expect pairs_of([879, 2121], [1000, 2000]).is_empty()
}

test "a canter that's steadily late is late, and not early for the next beat" {
  expect pairs_of([1100, 1290, 1480], [1000, 1190, 1380]) == [(0, 0), (1, 1), (2, 2)]
}

test "nothing matches an empty list" {
  expect pairs_of([], [1000]).is_empty() and pairs_of([1000], []).is_empty()
}
