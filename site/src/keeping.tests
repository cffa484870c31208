// The player's last take of each scene.
import test_tabs { BrowserTab, css, in_row, wait }
import ./film/scenes { Scene }
import ./helpers { SilentSpeaker, begin_take, cued, drum, open_page, record_take, text_of, walk }
import ./sound/speaker { Speaker }

with test_tabs, Speaker = SilentSpeaker {}

const unsaved = "Your finds, scores and takes couldn't be saved on this device."

fn last_take(scene: Scene) -> Text { in_row(scene.title, "Last take") }

fn offered(tab: BrowserTab) -> List<Scene> {
  Scene.all.filter(scene => tab.is_visible(last_take(scene)))
}

// Plays a scene's last take, and goes back to the rehearsal. It's empty if there's none.
fn kept_taps(tab: BrowserTab, scene: Scene) -> List<Int> {
  if not tab.is_visible(last_take(scene)) { return [] }
  tab.click(last_take(scene))
  tab.click("Play")
  tab.press("escape")
  cued(0)
}

// A screening hushes the speaker as its tab unloads, when a fake one can't be reached any more. So
// reloading straight from a screening is in real_sound.tests.
fn leave_and_reload(tab: BrowserTab) {
  tab.press("escape")
  tab.reload()
}

test "a take is still there after Escape and a reload, with its score, notes and link" {
  tab = open_page()
  expect offered(tab).is_empty()
  record_take(tab, walk)
  tab.click("Copy link")
  (link, notes) = (tab.copied(), text_of(tab, ".note"))
  tab.set_clipboard("")
  leave_and_reload(tab)
  expect offered(tab) == [:stranger]

  tab.click("Last take")
  wait(2s)
  expect tab.is_visible("Your take of The Stranger") and text_of(tab, "#score") == "22%"
  expect text_of(tab, "#timecode") == "0:00 / 0:31" and tab.is_focused("Play")
  tab.click("Copy link")
  expect (tab.copied(), text_of(tab, ".note")) == (link, notes)
}

test "a take that's cut, dropped, empty or someone else's leaves the last one alone" {
  tab = open_page()
  record_take(tab, walk)
  tab.press("r")
  drum(tab, [4200], 1)
  tab.click("Cut")
  expect kept_taps(tab, :stranger) == walk

  tab.click("Record The Stranger")
  drum(tab, [8000], 1)
  tab.hide()
  tab.show()
  expect kept_taps(tab, :stranger) == walk

  // A clop in the countdown isn't a tap.
  record_take(tab, [-500])
  tab.press("escape")
  expect kept_taps(tab, :stranger) == walk

  tab.visit("/?taps=1200&scene=stranger")
  for start in ["Play", "Watch a professional"] {
    tab.click(start)
    wait(33s)
    tab.press("escape")
    expect kept_taps(tab, :stranger) == walk
  }
}

test "each scene keeps its latest take, even a worse one that ends with the tab hidden" {
  tab = open_page()
  record_take(tab, walk)
  tab.press("escape")
  record_take(tab, List.filled_by(16, i => 1200 + 300 * i), scene: :gulch)
  tab.press("escape")
  tab.click("Record The Stranger")
  drum(tab, [4200, 450, 450], 1)
  wait(27_900ms)
  tab.hide()
  tab.show()
  leave_and_reload(tab)

  expect tab.texts(css(".scene"))[0] == "The Stranger Best 22%"
  tab.click(last_take(:gulch))
  expect tab.is_visible("Your take of Dry Gulch") and text_of(tab, "#score") == "18%"
  tab.press("escape")
  tab.click(last_take(:stranger))
  expect text_of(tab, "#score") == "3%"
}

test "a kept take that can't be read isn't offered, and costs nothing else" {
  tab = open_page()
  tab.store(:local, "progress", `{"creatures":["walker"],"best_scores":{"stranger":22}}`)
  tab.store(:local, "take/gulch", `{"taps":[1200,37560]}`)
  tab.store(
    :local,
    "take/stranger",
    each("", "null", `{"taps":[1200,16`, `{"taps":["x"]}`, `{"taps":[1200,37560]}`),
  )
  tab.reload()
  expect offered(tab) == [:gulch] and not tab.is_visible(unsaved)
  expect text_of(tab, ".finds") == "1 of 12 found" and text_of(tab, ".best") == "Best 22%"

  record_take(tab, [1203])
  leave_and_reload(tab)
  expect kept_taps(tab, :stranger) == [1203] and kept_taps(tab, :gulch) == [1200, 37_560]
}

test "a take that can't be saved is screened with a notice, and the saved one stays" {
  scene = Scene.all[each(0..Scene.all.size)]
  tab = open_page()
  record_take(tab, [1200], scene: scene)
  tab.press("escape")
  tab.set_storage_full(true)

  // This has no find and no best score to save.
  record_take(tab, [500, 600], scene: scene)
  expect tab.is_visible("Your take of {scene.title}") and tab.is_visible(unsaved)
  tab.press("escape")
  expect kept_taps(tab, scene) == [500, 600]
  tab.reload()
  expect kept_taps(tab, scene) == [1200]
}

type Ending = finish | retake | hide_at_the_end | cut | drop
type Times = List<u16> where it.size <= 3
data Attempt { is_in_second_tab: Bool, scene: Scene, times: Times, ending: Ending, reloads: Bool }
type Attempts = List<Attempt> where it.size <= 3

test "in every tab, a scene's last take is the latest that was finished" (attempts: Attempts) {
  set_time_limit(120s)
  tabs = [open_page(), open_page()]
  for tab in tabs { tab.set_frame_rate(1) }
  var latest = Scene.all.map(_ => List<Int>())
  for attempt in attempts {
    tab = if attempt.is_in_second_tab { tabs[1] } else { tabs[0] }
    taps = attempt.times.map(time => Int(time) % 20_000).sorted()
    now = begin_take(tab, taps, scene: attempt.scene)
    length = attempt.scene.reel().length
    end = match attempt.ending {
      :cut | :drop => now
      :hide_at_the_end => length - 500
      :finish | :retake => length + 1500
    }

    wait(Duration.from_ms(end - now))
    if attempt.ending is :drop | :hide_at_the_end {
      tab.hide()
      tab.show()
    }

    if attempt.ending == :retake { tab.press("r") }
    if attempt.reloads { leave_and_reload(tab) } else { tab.press("escape") }
    if attempt.ending is not :cut | :drop and not taps.is_empty() {
      latest[Int(attempt.scene)] = taps
    }
  }

  for tab in tabs {
    expect Scene.all.map(scene => kept_taps(tab, scene)) == latest
  }
}

test "two tabs that finish together keep both their takes" {
  (first, second) = (open_page(), open_page())
  first.click("Record The Night Express")
  wait(1140ms)
  second.click("Record The Stranger")
  drum(first, [4200], 1)
  second.press("f")
  wait(32s)
  for tab in [first, second] {
    tab.press("escape")
    expect kept_taps(tab, :express) == [2340] and kept_taps(tab, :stranger) == [1200]
  }
}
