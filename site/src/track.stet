// The sound track: when each tap came, in milliseconds from the start of the film.

pub type Track { pub readonly taps: List<Int> }
  claim @taps.is_sorted()

// A recorded tap that is due to sound after `delay`. `tap` is its position in the track.
pub data Cue { tap: Int, delay: Int }

pub fn Track.new(times: [Int] = []) -> Track {
  claim is_permutation(result.taps, times)
  claim if times.is_sorted() { result.taps == times }

  Track { taps: times.sorted() }
}

// A key and a finger are reported separately, so a tap may arrive after one that it preceded.
pub fn Track.record(edit self, time: Int) {
  claim is_permutation(@taps, old @taps + [time])

  @taps.push(time)
  @taps.sort()
}

// How many taps have sounded when the film reaches `time`.
pub fn Track.count_by(self, time: Int) -> Int {
  claim 0 <= result <= @taps.size
  claim every i in 0..@taps.size { (i < result) == (@taps[i] <= time) }

  @taps.partition_point(tap => tap <= time)
}

// What to play if the film starts rolling at `from`.
pub fn Track.cues(self, from: Int) -> List<Cue> {
  // Every tap that's still to come is played once, when the film reaches the time it was made at.
  claim result.size == @taps.count(tap => tap >= from)
  claim every i in 0..result.size { result[i].tap == @taps.size - result.size + i }
  claim every cue in result { from + cue.delay == @taps[cue.tap] }

  // No gap between two clops is stretched or squeezed, and none is due in the past.
  claim every a in result {
    every b in result { b.delay - a.delay == @taps[b.tap] - @taps[a.tap] }
  }

  claim every cue in result { cue.delay >= 0 }

  var cues = List<Cue>()
  for tap, time in @taps {
    if time >= from { cues.push(Cue { tap, delay: time - from }) }
  }

  cues
}
