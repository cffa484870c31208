// A take in the form that the browser keeps it in.
import json { Json }
import ../track { Track }

pub data KeptTake { taps: List<Int> = [] }
KeptTake is Json

// Gives none unless these taps could have been recorded, and kept, for a film of this length.
pub fn KeptTake.track(self, length: Int) -> Track? {
  // Whatever was saved, no tap is dropped or moved to make a take of it.
  claim if result is some(track) { track.taps == @taps }

  if @taps.is_empty() or not @taps.is_sorted() { return none }
  if @taps.all(tap => 0 <= tap <= length) { Track(@taps) } else { none }
}

// A take comes back with every tap at its own millisecond, however many it has.
pub proof fn keeping_loses_nothing(made: Track, length: Int) {
  require not made.taps.is_empty() and made.taps.all(tap => 0 <= tap <= length)
  claim KeptTake { taps: made.taps }.track(length) == some(made)
}
