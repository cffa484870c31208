// A take as it's edited. Its clops stay at the times that they were made, and the slip is kept
// beside them, so that no amount of slipping can lose one.
import ../track { Track }

pub const slip_step = 10
pub const most_slip = 300

// How much later the track plays than it was recorded. It's negative for earlier.
pub type Slip = Int where -most_slip <= it <= most_slip and it % slip_step == 0

pub data Tape { recorded: Track = Track(), slip: Slip = 0 }

// The track that's heard, drawn, scored and sent, for a film of this length.
pub fn Tape.track(self, length: Int) -> Track {
  // Every clop moves by the same amount, and just those that end up off the film are left out.
  claim result.taps == @recorded.taps.map(tap => tap + @slip).filter(time => 0 <= time <= length)

  on_film = @recorded.taps.map(tap => tap + @slip).filter(time => 0 <= time <= length)
  prove on_film.is_sorted()
  Track(on_film)
}

// Gives none if that would be too far.
pub fn Tape.slipped_by(self, amount: Int) -> Tape? {
  claim (result is not none) == (-300 <= @slip + amount <= 300 and amount % 10 == 0)
  claim if result is some(slipped) {
    slipped.recorded == @recorded and slipped.slip == @slip + amount
  }

  Tape { ..self, slip: try Slip.of(@slip + amount) }
}

pub proof fn slipping_back_restores(tape: Tape, amount: Int) {
  claim if tape.slipped_by(amount) is some(slipped) { slipped.slipped_by(-amount) == some(tape) }
}
