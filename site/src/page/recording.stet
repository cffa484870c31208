// Records the player's clops, and finishes a take or a punch-in.
import widgets/toasts
import ../listener/listener { imagine }
import ../review/punch { Punch }
import ../sound/speaker { Speaker }
import ./editing
import ./phases
import ./playback
import ./progress
import ./projector
import ./studio

// A screening's controls take the place of the shells, so it waits this long after the last clop.
const stillness = 2000

// A tap is timed by its event's stamp, so neither the frame rate nor a busy page can move it.
pub fn clop(stamp: F64) {
  if studio.is_screening { return }
  Speaker.clop(studio.heard.taps.size, stamp)
  wake_speaker()
  time = projector.time_at(stamp)
  projector.advance_to(stamp)

  // A slip can put this clop ahead of the film, where the daydream hasn't got to yet.
  if studio.record_tap(time) and imagine(studio.heard.taps) is some(dream) {
    progress.note_creature(dream.species())
  }
}

pub action wake_speaker() {
  overlap if running

  _ = await Speaker.wake()
}

fn are_shells_still() -> Bool {
  time = studio.last_clop else return true
  projector.time >= time + stillness
}

pub fn finish_take_if_over() {
  if projector.time < studio.reel.length or not are_shells_still() { return }
  finish_take()
  playback.play(0)
}

pub fn finish_punch_if_over(punch: Punch) {
  if projector.time < punch.passage.end + stillness or not are_shells_still() { return }
  finish_punch(punch)
  playback.play(projector.time)
}

pub fn finish_take() {
  phases.screen(studio.scene, studio.tape, :player)
  editing.keep_take()
}

pub fn finish_punch(take punch: Punch) {
  phases.punch_out(punch.passage)
  punched = punch.tape()
  if punched.recorded.taps.is_empty() {
    toasts.show("That would have left no clops, so the punch-in was dropped.")
  } else {
    editing.revise(punched)
  }
}
