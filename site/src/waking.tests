// A screening that's asked for while the sound is still waking.
import test_tabs { BrowserTab, wait }
import ./helpers { open_page, text_of }
import ./sound/speaker { Speaker }
import ./track { Cue }

// Answering :timed_out at once means "nothing yet", so the page waits out its whole second.
data SleepingSpeaker {}

SleepingSpeaker is Speaker {
  fn clop(self, _tap: Int, _stamp: F64) {}
  fn wake(self) -> Speaker.wake { :timed_out }
  fn play(self, _cues: List<Cue>) {}
  fn wait_for_stop(self) -> Speaker.wait_for_stop { :silent }
  fn hush(self) {}
}

with test_tabs, Speaker = SleepingSpeaker {}

fn waiting_to_play() -> BrowserTab {
  tab = open_page("/?scene=stranger&taps=1200-9000")
  tab.click("Play")
  wait(500ms)
  expect tab.is_visible("Pause") and Speaker.play.calls.is_empty()
  tab
}

test "the film waits a second for the sound, and then rolls to its end without it" {
  tab = waiting_to_play()
  wait(1400ms)
  expect text_of(tab, "#timecode") == "0:00 / 0:31"
  wait(500ms)
  expect text_of(tab, "#timecode") == "0:01 / 0:31"
  wait(31s)
  expect text_of(tab, "#timecode") == "0:31 / 0:31" and tab.is_visible("Play")
  expect Speaker.play.calls.is_empty()
}

test "a screening that's paused while the sound is waking stays paused" {
  tab = waiting_to_play()
  match each("button", "key", "slider", "tab") {
    "button" => tab.click("Pause")
    "key" => tab.press("p")
    "slider" => tab.type("Position in the film", "500")
    else => {
      tab.hide()
      tab.show()
    }
  }

  wait(5s)
  expect tab.is_visible("Play") and text_of(tab, "#timecode") == "0:00 / 0:31"
  expect Speaker.play.calls.is_empty()
}

test "a take that's begun while the sound is waking keeps its countdown" {
  tab = waiting_to_play()
  tab.click("Record your own")
  wait(1500ms)
  expect text_of(tab, ".count") == "2" and Speaker.play.calls.is_empty()
}

test "a rehearsal that's begun while the sound is waking isn't wound back" {
  tab = waiting_to_play()
  tab.click("Rehearse")

  // The horse sets off after 1.2 s.
  wait(1500ms)
  expect text_of(tab, "#on-film") == "Walk" and Speaker.play.calls.is_empty()
}
