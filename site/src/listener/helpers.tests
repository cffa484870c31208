// Taps that begin at 0 and go round these gaps so many times.
pub fn tapped(gaps: [Int], times: Int) -> List<Int> {
  var taps: List<Int> = [0], time = 0
  for _ in 0..times {
    for gap in gaps {
      time += gap
      taps.push(time)
    }
  }

  taps
}
