import ./scenes { Scene }

test "a hoof is seen to land at each of its footfalls, and at no other time" {
  reel = Scene.all[each(0..Scene.all.size)].reel()
  hoof = Hoof.all[each(0..4)]
  var landings = List<Int>(), was_up = false
  for time in 0..reel.length by 10 {
    is_up = foot_at(reel, hoof, time).lift > 0.0
    if was_up and not is_up { landings.push(time) }
    was_up = is_up
  }

  expect landings == reel.footfalls.filter(it => it.hooves.has(hoof)).map(it => it.at)
}

test "a hoof that's on the ground doesn't slide" {
  reel = Scene.stranger.reel()
  spots = [3000, 3400, 4100].map(time => reel.distance(time) + pose_at(reel, time).feet[0].reach)
  expect spots[0].is_near(spots[1], 0.01) and spots[0].is_near(spots[2], 0.01)
}

test "the horse stands square before it sets off" {
  expect pose_at(Scene.stranger.reel(), 0).feet == List.filled(4, Foot {})
}
