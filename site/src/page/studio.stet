// What's going on in the studio, and the clock that the film runs by.
import ../film/gait { Gait }
import ../film/scenes { practice_reel }

pub var practice_gait = Gait.walk

// Where the film is, in milliseconds.
pub var time = 0

pub live reel = practice_reel(@practice_gait)

pub fn practice(gait: Gait) { @practice_gait = gait }

task rehearse {
  var zero = await Window.next_frame()
  loop {
    now = await Window.next_frame()
    @time = (now - zero).round().to_int_clamped()
    if @time >= @reel.length {
      zero = now
      @time = 0
    }
  }
}
