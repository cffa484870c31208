// The page hands the listener the player's own taps, and nothing that depends on the film.
import test_tabs { wait }
import ./film/scenes { Scene }
import ./helpers { SilentSpeaker, captions_of, open_page, text_of }
import ./listener/listener { imagine }
import ./sound/speaker { Speaker }

with test_tabs, Speaker = SilentSpeaker {}

// This goes through one figure after another for the length of a scene, with no regard for the
// film. The times are multiples of 20 ms, as the slider's are.
fn medley() -> List<Int> {
  figures: List<List<Int>> = [[460], [300], [500, 300], [200], [60, 400], [180, 700], [100]]
  var taps: List<Int> = [100], time = 100
  for figure in figures.repeat(3) {
    for gap in figure.repeat(8 / figure.size) {
      time += gap
      if time < 37_000 { taps.push(time) }
    }
  }

  taps
}

fn heard_blind(taps: [Int]) -> Text { imagine(taps)?.caption() else "Nothing yet" }

test "in a take and in its screening, the creature is the one that the taps so far give" {
  set_time_limit(120s)

  // This scene has every gait, two halts and two pieces of scenery.
  scene = Scene.gulch
  taps = medley()
  tab = open_page()
  tab.click("Record {scene.title}")
  captions = captions_of(tab, -3000, taps)
  expect captions == List.filled_by(taps.size, i => heard_blind(taps[..i + 1]))
  expect Set.of(captions).size >= 7
  wait(Duration.from_ms(max(scene.reel().length - taps[taps.size - 1], 2000) + 500))
  for i, tap in taps {
    tab.type("Position in the film", "{tap}")
    expect text_of(tab, "#imagined") == heard_blind(taps[..i + 1])
  }
}
