test "a link keeps every tap's time" (times: List<u16>) {
  sent = Take { scene: :gulch, track: Track(times.map(time => Int(time) % 37_000)) }
  taps_text = sent.query().strip_prefix("?taps=")?.strip_suffix("&scene=gulch")
    else panic("the query has another form")
  expect read_take("gulch", taps_text) == sent
}

test "a damaged link is refused" {
  expect read_take("gulch", "1200-1500") is not none
  expect read_take("sequel", "1200-1500") is none
  expect read_take(
    "gulch",
    each("1200-", "-5", "1200-15", "12x", "99999", "99999999999999999999999"),
  ) is none
}

test "a link can have 4000 taps and no more" {
  expect read_take("gulch", List.filled(4000, "7").join("-"))?.track.taps.size == 4000
  expect read_take("gulch", List.filled(4001, "7").join("-")) is none
}

test "a link can have a tap at either end of its own scene, and none past the end" {
  (name, length) = each(("stranger", 31_760), ("gulch", 37_560), ("express", 32_900))
  expect read_take(name, "0-{length}")?.track.taps == [0, length]
  expect read_take(name, "0-{length + 1}") is none
}
