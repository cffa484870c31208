fn short_reel() -> Reel {
  Reel([
    Direction { gait: :walk, strides: 1 },
    Direction { gait: :halt, strides: 2 },
    Direction { gait: :trot, strides: 1, cover: :barn },
    Direction { gait: :canter, strides: 2 },
  ])
}

test "a walk has four beats, a trot two, a canter three and a halt none" {
  expect short_reel().footfall_times()
    == [1200, 1650, 2100, 2550, 5000, 5300, 5600, 5790, 5980, 6380, 6570, 6760]
  expect short_reel().length == 9160
}

test "the hooves carry on behind scenery" {
  hidden = short_reel().footfalls.filter(footfall => footfall.is_hidden)
  expect hidden.map(footfall => footfall.at) == [5000, 5300]
  expect short_reel().passage_at(5000)?.label() == "Trot behind the barn"
  expect short_reel().passage_at(5600)?.label() == "Canter"
}

test "every hoof lands once in a stride" {
  gait = each(Gait.walk, Gait.trot, Gait.canter)
  landed = gait.beats().flat_map(beat => beat.hooves)
  expect landed.size == 4 and Hoof.all.all(hoof => landed.has(hoof))
}

test "the horse stays put during a halt" {
  expect short_reel().distance(0) == 0.0
  expect short_reel().distance(3300).is_near(126.0, 0.001)
  expect short_reel().distance(4700).is_near(126.0, 0.001)
}
