// Edits the player's own take, and undoes those edits.
import extra/undo
import ../review/tape { Tape }
import ./playback
import ./progress
import ./studio

// The tape as it was before each edit of the take that's showing.
var history = undo.History<Tape>.new(max_steps: Size.max_items())

pub live can_edit = studio.phase == :screening(:player) and not studio.tape.recorded.taps.is_empty()
pub live can_undo = @history.can_undo()

pub fn slip_by(amount: Int) {
  slipped = studio.tape.slipped_by(amount) else return
  playback.pause()
  revise(slipped)
}

pub fn line_up() {
  if studio.best_lineup is some(best) { slip_by(best.slip - studio.tape.slip) }
}

pub fn revise(edited: Tape) {
  if not @can_edit { panic("only the player's own take offers edits") }

  if edited == studio.tape { return }
  @history.record(studio.tape)
  studio.replace_tape(edited)
  keep_take()
}

pub fn undo_edit() {
  var restored = copy studio.tape
  if not @history.undo(edit restored) { return }
  studio.replace_tape(restored)
  playback.pause()
  keep_take()
}

pub fn forget_edits() { @history.clear() }

// Makes the take that's showing its scene's last take, and counts it toward the best score.
pub fn keep_take() {
  if studio.review is some(review) { progress.note_score(studio.scene, review.tally.score()) }
  progress.keep_take(studio.scene, studio.tape)
}
