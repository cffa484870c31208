test "a score is the points earned, out of those for every footfall and stray" {
  // That's 210 + 0 + 180 + 240, out of 5 times 240.
  tally = Tally { offsets: [30, none, -60, 0], strays: 1 }
  expect tally.score() == 52 and tally.hits() == 3 and tally.drift() == -10
}

test "with no hits there's no score and no drift" {
  tally = Tally { offsets: [none], strays: 0 }
  expect tally.score() == 0 and tally.drift() is none
}
