// A take in the form that the browser keeps it in.
import json { Json }
import ../track { Track }
import ./tape { Slip, Tape }

// The taps are as they were made, before the slip.
pub data KeptTake { taps: List<Int> = [], slip: Slip = 0 }
KeptTake is Json

pub fn KeptTake.new(tape: Tape) -> KeptTake {
  KeptTake { taps: tape.recorded.taps, slip: tape.slip }
}

// Gives none unless these taps could have been recorded, and kept, for a film of this length.
pub fn KeptTake.tape(self, length: Int) -> Tape? {
  // Whatever was saved, no tap is dropped or moved to make a take of it.
  claim if result is some(tape) { tape.recorded.taps == @taps and tape.slip == @slip }

  if @taps.is_empty() or not @taps.is_sorted() { return none }
  if not @taps.all(tap => 0 <= tap <= length) { return none }
  Tape { recorded: Track(@taps), slip: @slip }
}

// A take comes back with its slip, and every tap at its own millisecond, however many it has.
pub proof fn keeping_loses_nothing(made: Tape, length: Int) {
  require not made.recorded.taps.is_empty() and made.recorded.taps.all(tap => 0 <= tap <= length)
  claim KeptTake(made).tape(length) == some(made)
}
