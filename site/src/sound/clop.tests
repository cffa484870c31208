fn peak(samples: [F32]) -> F32 { samples.map(sample => sample.abs()).max() else 0.0 }

test "a clop is one knock that starts at once, doesn't clip, and dies away" {
  samples = synthesize(voices[each(0..4)])
  five_ms = sample_rate / 200
  expect 0.4 < peak(samples[..five_ms]) < 1.0
  expect peak(samples[five_ms..]) < peak(samples[..five_ms])
  expect peak(samples[samples.size - five_ms..]) < 0.001
}
