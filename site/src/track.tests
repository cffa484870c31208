test "taps that arrive out of order, or at the same instant, are all kept" {
  var track = Track()
  for time in [500, 480, 900, 900] { track.record(time) }
  expect track.taps == [480, 500, 900, 900]
}

test "a tap has sounded from its own instant on" {
  track = Track([480, 500, 900, 900])
  expect [479, 480, 899, 900].map(time => track.count_by(time)) == [0, 1, 2, 4]
}

test "playing from the middle keeps the gaps, and includes a tap at that very instant" {
  expect Track([100, 500, 537, 1900]).cues(500)
    == [Cue { tap: 1, delay: 0 }, Cue { tap: 2, delay: 37 }, Cue { tap: 3, delay: 1400 }]
  expect Track([100]).cues(101).is_empty()
  expect Track().cues(0).is_empty()
}
