// What's going on in the studio: a rehearsal, the recording of a take or a passage, or a screening.
import widgets/toasts
import ../film/gait { Gait }
import ../film/reel { Passage }
import ../film/scenes { Scene, practice_reel }
import ../listener/listener { imagine, imagine_at }
import ../review/director
import ../review/lineup
import ../review/link { Take }
import ../review/punch { Punch }
import ../review/sync { compare }
import ../review/tape { Tape }
import ../sound/speaker { Speaker }
import ../track { Track }
import ./editing
import ./playback
import ./progress
import ./projector

// A take begins with a title card, which counts down for this long. A punch-in has as long a lead.
const countdown = 3000

// A screening's controls take the place of the shells, so it waits this long after the last clop.
const stillness = 2000

pub type Phase = rehearsing | recording | punching(Punch) | screening(Artist)

// Who made the track.
pub table Artist | credit: Str {
  player         | "Your take"
  friend         | "A friend's take"
  professional   | "A professional's take"
}

pub var phase = Phase.rehearsing
pub var practice_gait = Gait.walk
pub var scene = Scene.stranger

// A punch-in leaves this as it is, until it's finished.
pub var tape = Tape {}

// When the shells were last struck in this phase. That may be after the film's end, and so not in
// the track.
var last_clop: Int? = none

pub live is_rehearsing = @phase is :rehearsing
pub live is_on_air = @phase is :recording | :punching(_)
pub live is_screening = @phase is :screening(_)

pub live track = match @phase {
  // A rehearsal has no slip, and remembers taps from before its film looped.
  :rehearsing => @tape.recorded
  :punching(punch) => punch.tape().track(@reel.length)
  :recording | :screening(_) => @tape.track(@reel.length)
}

pub live current_take = Take { scene: @scene, track: @track }
pub live reel = if @is_rehearsing { practice_reel(@practice_gait) } else { @scene.reel() }
pub live sync = compare(@track.taps, @reel.footfall_times())

pub live review = if @is_screening {
  some(director.review(@reel, @track, lag: @lag))
} else {
  none
}

// This follows the recorded taps and not the slip, so that it isn't worked out again for each slip.
live recorded = @tape.recorded

pub live best_lineup = if @is_screening {
  some(lineup.line_up(@recorded, @reel))
} else {
  none
}

// A friend's take shows no advice, but its notes agree with the advice that it earns.
live lag = @best_lineup?.lag(@tape.slip, @sync.tally().score()) else 0

live heard = if @phase is :punching(punch) { punch.heard() } else { @track }
live latest_tap: Int? = @heard.taps.get(@heard.count_by(projector.time) - 1)

// This follows the latest tap and not the time, so that it isn't worked out again for each frame.
pub live dream = if @latest_tap is some(tap) { imagine_at(@heard, tap) } else { none }

// A tap is timed by its event's stamp, so neither the frame rate nor a busy page can move it.
pub fn clop(stamp: F64) {
  if @is_screening { return }
  Speaker.clop(@heard.taps.size, stamp)
  wake_speaker()
  time = projector.time_at(stamp)
  projector.advance_to(stamp)

  // A slip can put this clop ahead of the film, where the daydream hasn't got to yet.
  if record_tap(time) and imagine(@heard.taps) is some(dream) {
    progress.note_creature(dream.species())
  }
}

// Returns whether a tap at this time counts.
fn record_tap(time: Int) -> Bool {
  @last_clop = time
  if edit @phase is :punching(punch) { return punch.press(time) }
  counts = @is_rehearsing or 0 <= time <= @reel.length
  if counts { @tape.recorded.record(time) }
  counts
}

pub action wake_speaker() {
  overlap if running

  _ = await Speaker.wake()
}

pub fn practice(gait: Gait) { @practice_gait = gait }

// Every change of phase comes through here. It silences the last, and holds the film at `time`.
fn enter(phase: Phase, scene: Scene, tape: Tape, time: Int) {
  // Someone who only watches the professional hasn't begun again.
  if phase != :screening(:professional) { offer_retake.stop() }
  playback.seek(time)
  @phase = phase
  @scene = scene
  @tape = tape
  @last_clop = none
}

pub fn rehearse() { begin(:rehearsing, @scene, 0) }

pub fn record(scene: Scene) { begin(:recording, scene, -countdown) }

// Rolls the film with a blank tape.
fn begin(phase: Phase, scene: Scene, from: Int) {
  enter(phase, scene, Tape {}, from)
  projector.roll(from)
  turn_to("shells")
}

pub fn punch_in(passage: Passage) {
  punch = Punch(@tape, @reel, passage)
  from = passage.start - countdown
  enter(:punching(punch), @scene, @tape, from)
  playback.play_guide(punch.guide(), from)
  turn_to("shells")
}

// Goes back to the screening, paused. It's still the same take, so its edits can still be undone.
fn punch_out(passage: Passage) {
  enter(:screening(:player), @scene, @tape, playback.run_up(passage))
  turn_to("play")
}

pub fn retake() {
  if @phase is :punching(punch) { punch_in(punch.passage) } else { record(@scene) }
}

pub fn cut() {
  if @phase is :punching(punch) { punch_out(punch.passage) } else { rehearse() }
}

// Puts up another take, paused at its start, with nothing to undo.
fn screen(scene: Scene, tape: Tape, artist: Artist) {
  editing.forget_edits()
  enter(:screening(artist), scene, tape, 0)
}

// It waits for Play, since a browser allows no sound before a press.
pub fn open_take(scene: Scene, tape: Tape, artist: Artist) {
  screen(scene, tape, artist)
  turn_to("play")
}

pub fn demonstrate() {
  screen(:stranger, Tape { recorded: Track(Scene.stranger.reel().footfall_times()) }, :professional)
  playback.play(0)
  Window.scroll_into_view("screens")
}

// Focuses the control with this id, and brings the screens into sight.
fn turn_to(control: Str) {
  Window.focus(control)
  Window.scroll_into_view("screens")
}

task run_film {
  loop {
    now = await Window.next_frame()
    projector.advance_to(now)
    if not projector.is_rolling { continue }
    match @phase {
      :rehearsing => if projector.time >= @reel.length { loop_practice() }
      :recording => finish_take_if_over()
      :punching(punch) => finish_punch_if_over(punch)
      :screening(_) => if projector.time >= @reel.length { playback.stop_at_end() }
    }
  }
}

fn are_shells_still() -> Bool {
  time = @last_clop else return true
  projector.time >= time + stillness
}

fn finish_take_if_over() {
  if projector.time < @reel.length or not are_shells_still() { return }
  finish_take()
  playback.play(0)
}

fn finish_punch_if_over(punch: Punch) {
  if projector.time < punch.passage.end + stillness or not are_shells_still() { return }
  finish_punch(punch)
  playback.play(projector.time)
}

fn finish_take() {
  screen(@scene, @tape, :player)
  editing.keep_take()
}

fn finish_punch(take punch: Punch) {
  punch_out(punch.passage)
  punched = punch.tape()
  if punched.recorded.taps.is_empty() {
    toasts.show("That would have left no clops, so the punch-in was dropped.")
  } else {
    editing.revise(punched)
  }
}

pub fn replace_tape(tape: Tape) { @tape = tape }

// The latest taps go back with the film, so that the listener isn't interrupted.
pub fn loop_practice() {
  elapsed = projector.time
  @tape.recorded = Track(@track.taps.last_items(60).map(tap => tap - elapsed))
  projector.rewind(elapsed)
}

// A hidden tab gets no frames, so the film would be lost while its clock and its sound ran on.
task mind_hiding {
  loop {
    await Window.wait_for(["visibilitychange"])
    if Window.is_visible() { continue }
    match @phase {
      :rehearsing => {}
      :screening(_) => playback.pause()
      :punching(punch) if projector.exact_time() >= punch.passage.end => finish_punch(punch)
      :punching(punch) => punch_out(punch.passage)
      :recording if @reel.count_before(projector.time) == @reel.footfalls.size => finish_take()
      :recording => {
        rehearse()
        offer_retake(@scene)
      }
    }
  }
}

// This stays up for someone who's away, until they begin again.
action offer_retake(dropped: Scene) {
  restart if running

  notice = "Cut! You left the stage, so that take was dropped."
  if await toasts.show_with_button(notice, "Retake", duration: 0s) { record(dropped) }
}
