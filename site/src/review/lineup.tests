import ../film/scenes { Scene }

fn lined_up(taps: [Int]) -> Lineup { line_up(Track(taps), Scene.stranger.reel()) }

test "a steady lag is taken out, up to the limit of the slip" {
  lag = each(-300, -10, 0, 150, 300)
  expect lined_up(Scene.stranger.reel().footfall_times().map(time => time + lag))
    == Lineup { slip: -lag, score: 100 }
}

test "a tie goes to the smaller slip, and then to the earlier" {
  // A clop earns 1% within 24 ms of the footfall at 1200 or the one at 1650.
  expect lined_up([1425]) == Lineup { slip: -210, score: 1 }
  expect lined_up([1426]) == Lineup { slip: 200, score: 1 }
  expect lined_up([1220]) == Lineup { slip: 0, score: 1 }
  expect lined_up([500]) == Lineup { slip: 0, score: 0 }
}

test "a stray that slips off the film doesn't count against that slip" {
  // With the stray, a slip of 60 ms earlier would score 98%.
  expect lined_up([50] + Scene.stranger.reel().footfall_times().map(time => time + 60))
    == Lineup { slip: -60, score: 100 }
}

test "the advice is for a gain of ten points or more, and is about the track as it's slipped now" {
  best = Lineup { slip: -200, score: 60 }
  expect best.advice(0, 51) is none
  expect best.advice(0, 50)?.words() == "Your track is 200 ms late. Lined up, it would score 60%."
  expect best.advice(-290, 50)?.words()
    == "Your track is 90 ms early. Lined up, it would score 60%."
}
