// Plays a track in step with the film.
import ../film/reel { Passage }
import ../sound/speaker { Speaker }
import ../track { Track }
import ./projector
import ./studio

pub action play(from: Int) {
  restart if running

  // A track is never played over the last one, or handed to an audio clock that's still waking.
  claim before Speaker.play(_) { Speaker.hush called }
  claim before Speaker.play(_) {
    last Speaker.wake returned answer and answer is not :timed_out
  }

  // Once the sound has stopped, it takes another Play to start the track or the film again.
  claim after Speaker.wait_for_stop() returned :stopped(_) {
    Speaker.play never called and projector.roll never called
  }

  pause_at(from)
  loop {
    var woken = await Speaker.wake()

    // Cues on a stopped clock would all be late, so the film rolls in silence until it wakes.
    if woken is :timed_out { projector.roll(projector.time) }
    while woken is :timed_out { woken = await Speaker.wake() }

    // The whole track is handed to the audio clock at once, so a slow frame can't disturb it. That
    // takes a while on a slow device, so the film's clock is set first.
    (start, end) = (projector.time, studio.reel.length)
    projector.roll(start, after: speaker.lead_time)
    Speaker.play(studio.track.cues(start))

    match await Speaker.wait_for_stop() {
      // The film is held where the sound got to, so that Play neither skips a clop nor repeats one.
      :stopped(played) => return pause_at(min(start + played, end))
      :false_start => pause_at(start)
      else => return
    }
  }
}

// Rolls the film for a punch-in, with the old clops that lead up to it.
pub action play_guide(guide: Track, from: Int) {
  restart if running

  // The old clops are never played over others, or handed to an audio clock that's still waking.
  claim before Speaker.play(_) { Speaker.hush called }
  claim before Speaker.play(_) {
    last Speaker.wake returned answer and answer is not :timed_out
  }

  // Once the film has started, nothing that the sound does can hold it or move it.
  claim after projector.roll(_, _) returned _ {
    projector.roll never called and projector.hold never called
  }

  pause_at(from)
  var woken = await Speaker.wake(), cues = guide.cues(from)
  projector.roll(from, after: speaker.lead_time)
  while not cues.is_empty() {
    if woken is not :timed_out {
      Speaker.play(cues)
      if await Speaker.wait_for_stop() is :silent { return }

      // What's been cued would be late by as long as the sound stays stopped.
      Speaker.hush()
    }

    woken = await Speaker.wake()
    cues = guide.cues(projector.exact_time() + speaker.lead_time)
  }
}

pub fn pause() { seek(projector.time) }

pub fn seek(time: Int) {
  play.stop()
  play_guide.stop()
  pause_at(time)
}

fn pause_at(time: Int) {
  Speaker.hush()
  projector.hold(time)
}

pub fn stop_at_end() {
  play.stop()
  projector.hold(studio.reel.length)
}

// A passage is shown from a little before it, to leave time to look up.
pub fn run_up(passage: Passage) -> Int { max(passage.start - 1000, 0) }
