import ./scenes { Scene }

test "the horse crosses the frame, and a footfall is hidden just when scenery covers all of it" {
  reel = Scene.all[each(0..Scene.all.size)].reel()
  expect horse_x(reel, 0) == 210.0 and horse_x(reel, reel.length) == 610.0

  spans = reel.passages.filter(it => it.cover is not none).map(it => cover_span(reel, it))
  for footfall in reel.footfalls {
    x = horse_x(reel, footfall.at) + pan(reel, footfall.at)
    is_covered = spans.any(span => span.left < x - 179.0 and x + 181.0 < span.left + span.width)
    expect is_covered == footfall.is_hidden
  }
}
