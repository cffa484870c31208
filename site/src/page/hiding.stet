// A hidden tab gets no frames, so the film would be lost while its clock and its sound ran on.
import ./phases
import ./playback
import ./projector
import ./recording
import ./studio

// Ends whatever can't go on once the tab is hidden. A recording is kept if its hooves are done.
pub fn leave_stage() {
  match studio.phase {
    :rehearsing => {}
    :recording if is_past_last_footfall() => recording.finish_take()
    :recording => phases.drop_take()
    :punching(punch) if projector.exact_time() >= punch.passage.end => recording.finish_punch(punch)
    :punching(punch) => phases.punch_out(punch.passage)
    :screening(_) => playback.pause()
  }
}

fn is_past_last_footfall() -> Bool {
  studio.reel.count_before(projector.time) == studio.reel.footfalls.size
}
