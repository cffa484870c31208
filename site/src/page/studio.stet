// What's going on in the studio, and the reel, the track, the review and the daydream that follow
// from it. phases.stet goes from one phase to another.
import ../film/gait { Gait }
import ../film/scenes { Scene, practice_reel }
import ../listener/listener { imagine_at }
import ../review/director
import ../review/lineup
import ../review/link { Take }
import ../review/punch { Punch }
import ../review/sync { compare }
import ../review/tape { Tape }
import ../track { Track }
import ./projector

pub type Phase = rehearsing | recording | punching(Punch) | screening(Artist)

// Who made the track.
pub table Artist | credit: Str {
  player         | "Your take"
  friend         | "A friend's take"
  professional   | "A professional's take"
}

pub var phase = Phase.rehearsing
pub var practice_gait = Gait.walk
pub var scene = Scene.stranger

// A punch-in leaves this as it is, until it's finished.
pub var tape = Tape {}

// When the shells were last struck in this phase. That may be after the film's end, and so not in
// the track.
pub var last_clop: Int? = none

pub live is_rehearsing = @phase is :rehearsing
pub live is_on_air = @phase is :recording | :punching(_)
pub live is_screening = @phase is :screening(_)

pub live track = match @phase {
  // A rehearsal has no slip, and remembers taps from before its film looped.
  :rehearsing => @tape.recorded
  :punching(punch) => punch.tape().track(@reel.length)
  :recording | :screening(_) => @tape.track(@reel.length)
}

pub live current_take = Take { scene: @scene, track: @track }
pub live reel = if @is_rehearsing { practice_reel(@practice_gait) } else { @scene.reel() }
pub live sync = compare(@track.taps, @reel.footfall_times())

// This follows the recorded taps and not the slip, so that it isn't worked out again for each slip.
live recorded = @tape.recorded

pub live best_lineup = if @is_screening { some(lineup.line_up(@recorded, @reel)) } else { none }

// A friend's take shows no advice, but its notes agree with the advice that it earns.
pub live review = @best_lineup.map(best => {
  director.review(@reel, @track, best.advice(@tape.slip, @sync.tally().score()))
})

pub live heard = if @phase is :punching(punch) { punch.heard() } else { @track }
live latest_tap: Int? = @heard.taps.get(@heard.count_by(projector.time) - 1)

// This follows the latest tap and not the time, so that it isn't worked out again for each frame.
pub live dream = if @latest_tap is some(tap) { imagine_at(@heard, tap) } else { none }

// This sets all that belongs to a phase. It's for phases.enter, which first ends the last one.
pub fn set_up(phase: Phase, scene: Scene, tape: Tape) {
  @phase = phase
  @scene = scene
  @tape = tape
  @last_clop = none
}

// Returns whether a tap at this time counts.
pub fn record_tap(time: Int) -> Bool {
  @last_clop = time
  if edit @phase is :punching(punch) { return punch.press(time) }
  counts = @is_rehearsing or 0 <= time <= @reel.length
  if counts { @tape.recorded.record(time) }
  counts
}

pub fn practice(gait: Gait) { @practice_gait = gait }

pub fn replace_tape(tape: Tape) { @tape = tape }

// The latest taps go back with the film, so that the listener isn't interrupted.
pub fn loop_practice() {
  elapsed = projector.time
  @tape.recorded = Track(@track.taps.last_items(60).map(tap => tap - elapsed))
  projector.rewind(elapsed)
}
