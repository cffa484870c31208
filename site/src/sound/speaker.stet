// Plays clops. It's a port so that tests can hear what the page plays, and when.
import browser
import ../track { Cue }
import ./clop
import ./device { Device, check_interval, open_device }

// Playback begins this many milliseconds after it's asked for, so that no cue is already overdue.
pub const lead_time = 60

// The audio clock moves unevenly, so it only counts as stalled once it's this many milliseconds
// behind.
const stall_lag = 70.0

// A clop that would be later than this many milliseconds is left silent. That's long enough for a
// phone, which only wakes its sound when the first finger lifts.
const most_delay = 250.0

data Clocks { audio: F64 = 0.0, page: F64 = 0.0 }

// When the latest track was handed over.
var cued_at = Clocks {}

// Where the audio clock was when it last stopped. It isn't awake until it has moved on.
var stopped_at: F64? = none

pub port Speaker {
  // Sounds a press now, unless that's too long after its event's stamp. Its position in the track
  // chooses its voice.
  clop(tap: Int, stamp: F64)

  // Waits until the audio clock is running, since a browser may have suspended it.
  wake() within 1s -> awake | silent
  play(cues: List<Cue>)

  // Waits until the sound stops, and gives how many milliseconds of the cues it had played. A false
  // start is a clock that stalls before it reaches them, as it may while a device is still waking.
  wait_for_stop() within forever -> stopped(played: Int) | false_start | silent

  // Drops every clop that hasn't sounded yet, including a press that's waiting for the sound.
  hush()
}

pub data WebSpeaker {}

pub WebSpeaker is Speaker {
  fn clop(self, tap: Int, stamp: F64) { sound_press(tap, stamp) }

  fn wake(self) -> Speaker.wake {
    sound = open_device() else return :silent
    await sound.resume()
    while not sound.says_running() or sound.time() == speaker.stopped_at {
      await sleep(check_interval)
    }

    :awake
  }

  fn play(self, cues: List<Cue>) {
    sound = open_device() else return
    now = sound.time()
    speaker.cued_at = Clocks { audio: now, page: window.performance.now() }
    for cue in cues {
      // The audio clock runs on if the page freezes partway through.
      when = now + F64(lead_time + cue.delay)
      if not is_too_late(sound.time() - when) { _ = sound.strike(cue.tap, when) }
    }
  }

  fn wait_for_stop(self) -> Speaker.wait_for_stop {
    sound = open_device() else return :silent
    loop {
      elapsed = window.performance.now() - speaker.cued_at.page
      now = sound.time()
      sounded = now - speaker.cued_at.audio
      is_reported = not sound.says_running()
      if is_reported or sound.lag(elapsed, sounded) >= stall_lag {
        speaker.stopped_at = now
        played = sounded.round().to_int_clamped() - lead_time
        return if is_reported or played > 0 { :stopped(max(played, 0)) } else { :false_start }
      }

      await sound.next_check()
    }
  }

  fn hush(self) {
    sound_press.stop()
    device.silence()
  }
}

action sound_press(tap: Int, stamp: F64) {
  overlap if running

  sound = open_device() else return
  while not sound.says_running() and not is_too_late(press_delay(sound, stamp, 0.0)) {
    await sound.next_check()
  }

  if is_too_late(press_delay(sound, stamp, 0.0)) { return }

  // A clock that stops or stalls now would keep the clop, or the rest of it, for when it restarts.
  start = sound.time()
  strike = sound.strike(tap, start)
  loop {
    await sound.next_check()
    played = sound.time() - start
    if played >= F64(clop.duration) { return }
    if is_too_late(press_delay(sound, stamp, played)) { return strike.call_off() }
  }
}

fn is_too_late(delay: F64) -> Bool { delay > most_delay }

// How late the rest of a press's clop is, once it has `played` so much. A press is timed by the
// page's clock, so it's allowed the device's buffer. A cue is timed by the audio clock itself, and
// needs no allowance.
fn press_delay(sound: Device, stamp: F64, played: F64) -> F64 {
  sound.lag(window.performance.now() - stamp, played)
}
