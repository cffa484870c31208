test "a clop that slips off either end of the film is left out, and one on the very end isn't" {
  recorded = Track([0, 10, 500, 500, 990, 1000])
  expect Tape { recorded }.track(1000) == recorded
  expect Tape { recorded, slip: -10 }.track(1000).taps == [0, 490, 490, 980, 990]
  expect Tape { recorded, slip: 10 }.track(1000).taps == [10, 20, 510, 510, 1000]
}

test "a track slips up to 300 ms either way" {
  way = each(-1, 1)
  expect Tape { slip: 290 * way }.slipped_by(10 * way)?.slip == 300 * way
  expect Tape { slip: 300 * way }.slipped_by(10 * way) is none
}
