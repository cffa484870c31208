// The clock that the film runs by. It's worked out from the time that the film started, and never
// added up from frames, so a dropped frame doesn't make it drift from the sound.
import browser

// Where the film is, in milliseconds.
pub var time = 0
pub var is_rolling = false

// When the film was at 0, on the clock that stamps frames and events.
var zero = 0.0

pub fn roll(from: Int, after: Int = 0) {
  @time = from
  @zero = window.performance.now() + F64(after - from)
  @is_rolling = true
}

pub fn hold(at: Int) {
  @time = at
  @is_rolling = false
}

pub fn rewind(amount: Int) {
  @time -= amount
  @zero += F64(amount)
}

pub fn time_at(stamp: F64) -> Int {
  if @is_rolling { (stamp - @zero).round().to_int_clamped() } else { @time }
}

// `time` is as of the latest frame, and this is as of now.
pub fn exact_time() -> Int { time_at(window.performance.now()) }

// Events and frames can be stamped slightly out of order, and the film mustn't run backward.
pub fn advance_to(stamp: F64) {
  if @is_rolling { @time = max(@time, time_at(stamp)) }
}
