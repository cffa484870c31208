// What's going on in the studio, and the clock that the film runs by.
import ../film/gait { Gait }
import ../film/scenes { practice_reel }
import ../listener/listener { imagine_at }
import ../review/sync { compare }
import ../sound/speaker { Speaker }
import ../track { Track }

pub var practice_gait = Gait.walk
pub var track = Track()

// Where the film is, in milliseconds.
pub var time = 0

// When the film was at 0, on the clock that stamps frames and events.
var zero = 0.0

pub live reel = practice_reel(@practice_gait)
pub live sync = compare(@track.taps, @reel.footfall_times())

// How many of the track's taps have sounded.
pub live taps_heard = @track.count_by(@time)
pub live latest_tap: Int? = @track.taps.get(@taps_heard - 1)

// This follows the latest tap and not the time, so that it isn't worked out again for each frame.
pub live dream = if @latest_tap is some(tap) { imagine_at(@track, tap) } else { none }

fn film_time(stamp: F64) -> Int { (stamp - @zero).round().to_int_clamped() }

// Events and frames can be stamped slightly out of order, and the film mustn't run backward.
fn advance_to(stamp: F64) { @time = max(@time, film_time(stamp)) }

// A tap is timed by its event's stamp, so neither the frame rate nor a busy page can move it.
pub fn clop(stamp: F64) {
  Speaker.clop(@track.taps.size)
  @track.record(film_time(stamp))
  advance_to(stamp)
}

pub fn practice(gait: Gait) { @practice_gait = gait }

task rehearse {
  @zero = await Window.next_frame()
  loop {
    now = await Window.next_frame()
    advance_to(now)
    if @time >= @reel.length { rewind_practice() }
  }
}

// The latest taps go back with the film, so that the listener isn't interrupted.
fn rewind_practice() {
  elapsed = @time
  @track = Track(@track.taps.last_items(60).map(tap => tap - elapsed))
  @zero += F64(elapsed)
  @time = 0
}
