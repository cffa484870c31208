import ./helpers { tapped }

test "five taps make a pulse, even if they wobble" {
  expect find_rhythm([0, 300, 600, 900]) is none
  expect find_rhythm([0, 300, 600, 900, 1200]) == some(:even(300))
  expect find_rhythm([0, 330, 590, 920, 1200]) == some(:even(300))
}

test "a cycle is the same wherever it's joined, and knows the latest tap's beat" {
  expect find_rhythm(tapped([190, 190, 400], 2))
    == some(:uneven(Cycle { gaps: [190, 190, 400], beat: 0 }))
  expect find_rhythm(tapped([190, 400, 190], 2))
    == some(:uneven(Cycle { gaps: [190, 190, 400], beat: 1 }))
  expect find_rhythm(tapped([400, 190, 190], 2))
    == some(:uneven(Cycle { gaps: [190, 190, 400], beat: 2 }))
}

test "the quick part of a long cycle isn't taken for a pulse" {
  expect find_rhythm(tapped([600, 200, 200, 200, 200], 2))
    == some(:uneven(Cycle { gaps: [200, 200, 200, 200, 600], beat: 4 }))
}

test "one stumble isn't a rhythm" {
  expect find_rhythm([0, 300, 600, 900, 1350, 1500, 1800]) is none
}

test "no rhythm runs across a stop" {
  expect find_rhythm(tapped([2000], 4)) == some(:even(2000))
  expect find_rhythm(tapped([2001], 4)) is none
}

test "doubled taps are echoes, and a quick even run has none after its start" {
  expect find_echoes([0, 60, 450, 450, 900]) == [false, true, false, true, false]
  expect not find_echoes(tapped([90], 10))[2..].has(true)
}
