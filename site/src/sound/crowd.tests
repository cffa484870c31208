import ./clop

fn volumes_of(times: [Int]) -> List<F64> {
  var crowd = Crowd(), found = List<F64>()
  for time in times { found.push(volumes.get(crowd.add(time)) else 0.0) }
  found
}

test "a clop is turned down just if another is less than 20 ms from it, on either side" {
  expect [-20, -19, 0, 19, 20].map(time => volumes_of([0, time]) == [1.0, 1.0])
    == [true, false, false, false, true]
}

test "a clop that has been called off crowds no other" {
  var crowd = Crowd()
  for time in [100, 100, 200] { _ = crowd.add(time) }
  crowd.remove(100)
  crowd.remove(200)
  expect crowd.add(100) == 1 and crowd.add(200) == 0
}

test "the clops in any 20 ms have a volume of at most 1.2 between them" (drawn: List<u8>) {
  times = drawn.map(time => Int(time) % 64)
  found = volumes_of(times)
  for start in 0..64 {
    var total = 0.0
    for i, time in times {
      if start <= time < start + 20 { total += found[i] }
    }

    expect total <= 1.2001
  }
}

// A press is placed to the nearest millisecond, so its neighbors may be one short of 20 ms.
test "that's within full scale, even if every clop that's ringing peaks at once" {
  voices = clop.voices.map(clop.synthesize)
  width = 19 * clop.sample_rate / 1000
  var worst = 0.0
  for start in 0..voices[0].size by width {
    samples = voices.flat_map(voice => voice[start..min(start + width, voice.size)])
    worst += 1.2 * F64(samples.map(sample => sample.abs()).max() else panic("there are samples"))
  }

  expect worst <= 1.0
}
