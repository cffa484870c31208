// The controls for playing a take back.
import icons { Icon }
import ./playback
import ./projector
import ./studio

pub fn timecode(time: Int) -> Text { "{time / 60_000}:{(time / 1000 % 60).zero_pad(2)}" }

pub fn play_or_pause() {
  if projector.is_rolling or playback.play.running {
    playback.pause()
  } else {
    playback.play(if projector.time < studio.reel.length { projector.time } else { 0 })
  }
}

pub view Transport() {
  <div class="transport">
    <button
      id="play"
      class.primary={studio.phase != :screening(:player)}
      on.click={play_or_pause()}
    >
      if projector.is_rolling or playback.play.running {
        <Icon name={icons.pause}/>
        "Pause"
      } else {
        <Icon name={icons.play}/>
        "Play"
      }
    </button>
    <input
      type="range"
      aria-label="Position in the film"
      aria-valuetext={timecode(projector.time)}
      max={studio.reel.length}
      step="20"
      value={projector.time}
      on.input={playback.seek(value)}
    />
    <span id="timecode" class="muted">
      "{timecode(projector.time)} / {timecode(studio.reel.length)}"
    </span>
  </div>
}
