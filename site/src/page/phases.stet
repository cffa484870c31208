// Every way to go from one phase of the studio to another.
import widgets/toasts
import ../film/reel { Passage }
import ../film/scenes { Scene }
import ../review/punch { Punch }
import ../review/tape { Tape }
import ../track { Track }
import ./editing
import ./playback
import ./projector
import ./studio { Artist, Phase }

// A take begins with a title card, which counts down for this long. A punch-in has as long a lead.
const countdown = 3000

// Every change of phase comes through here. It silences the last, and holds the film at `time`.
fn enter(phase: Phase, scene: Scene, tape: Tape, time: Int) {
  // Someone who only watches the professional hasn't begun again.
  if phase != :screening(:professional) { offer_retake.stop() }
  playback.seek(time)
  studio.set_up(phase, scene, tape)
}

pub fn rehearse() { begin(:rehearsing, studio.scene, 0) }

pub fn record(scene: Scene) { begin(:recording, scene, -countdown) }

// Rolls the film with a blank tape.
fn begin(phase: Phase, scene: Scene, from: Int) {
  enter(phase, scene, Tape {}, from)
  projector.roll(from)
  turn_to("shells")
}

pub fn punch_in(passage: Passage) {
  punch = Punch(studio.tape, studio.reel, passage)
  from = passage.start - countdown
  enter(:punching(punch), studio.scene, studio.tape, from)
  playback.play_guide(punch.guide(), from)
  turn_to("shells")
}

// Goes back to the screening, paused. It's still the same take, so its edits can still be undone.
pub fn punch_out(passage: Passage) {
  enter(:screening(:player), studio.scene, studio.tape, playback.run_up(passage))
  turn_to("play")
}

pub fn retake() {
  if studio.phase is :punching(punch) { punch_in(punch.passage) } else { record(studio.scene) }
}

pub fn cut() {
  if studio.phase is :punching(punch) { punch_out(punch.passage) } else { rehearse() }
}

pub fn drop_take() {
  rehearse()
  offer_retake(studio.scene)
}

// This stays up for someone who's away, until they begin again.
action offer_retake(dropped: Scene) {
  restart if running

  notice = "Cut! You left the stage, so that take was dropped."
  if await toasts.show_with_button(notice, "Retake", duration: 0s) { record(dropped) }
}

// Puts up another take, paused at its start, with nothing to undo.
pub fn screen(scene: Scene, tape: Tape, artist: Artist) {
  editing.forget_edits()
  enter(:screening(artist), scene, tape, 0)
}

// It waits for Play, since a browser allows no sound before a press.
pub fn open_take(scene: Scene, tape: Tape, artist: Artist) {
  screen(scene, tape, artist)
  turn_to("play")
}

pub fn demonstrate() {
  screen(:stranger, Tape { recorded: Track(Scene.stranger.reel().footfall_times()) }, :professional)
  playback.play(0)
  Window.scroll_into_view("screens")
}

// Focuses the control with this id, and brings the screens into sight.
fn turn_to(control: Str) {
  Window.focus(control)
  Window.scroll_into_view("screens")
}
