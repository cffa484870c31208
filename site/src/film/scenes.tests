test "every scene walks, trots, canters and goes out of sight" {
  reel = Scene.all[each(0..Scene.all.size)].reel()
  for gait in [Gait.walk, Gait.trot, Gait.canter] {
    expect reel.footfalls.any(footfall => footfall.gait == gait)
  }

  expect reel.footfalls.any(footfall => footfall.is_hidden)
}

test "the horse never changes its gait where the player can't see it" {
  passages = Scene.all[each(0..Scene.all.size)].reel().passages
  for i, passage in passages {
    if passage.cover is none { continue }
    expect passages[i - 1].gait == passage.gait and passages[i + 1].gait == passage.gait
  }
}
