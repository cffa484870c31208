// Punching in on a passage.
import test_tabs { BrowserTab, css, wait }
import ./film/scenes { Scene }
import ./helpers { SilentSpeaker, bar, cued, drum, linked_taps, open_kept, open_page, perfect }
import ./helpers { punch_in, record_take, reopen_last_take, text_of, walk }
import ./sound/speaker { Speaker }

with test_tabs, Speaker = SilentSpeaker {}

const barn = "Trot behind the barn at 0:15"
const first_trot = "Trot at 0:10"

fn is_paused_at(tab: BrowserTab, timecode: Str) -> Bool {
  wait(2s)
  tab.is_visible("Play") and text_of(tab, "#timecode") == "{timecode} / 0:31"
}

test "a punch-in replaces the clops in its stretch, and no others" {
  taps = (perfect.filter(tap => not 15_000 <= tap <= 17_100) + [14_879, 14_880, 17_279, 17_280])
  tab = open_page()
  record_take(tab, taps.sorted())
  expect text_of(tab, "#score") == "88%"

  clops = Speaker.clop.calls.size
  punch_in(tab, barn, 12_000, List.filled_by(10, i => 14_700 + 300 * i), until: 19_390)
  expect cued(12_000) == List.filled_by(10, i => 12_000 + 300 * i) + [14_879]
  expect Speaker.clop.calls.size == clops + 10 and tab.is_focused("Clop")

  wait(260ms)
  mended = (perfect + [14_879, 17_280]).sorted()
  expect tab.is_focused("Pause") and cued(14_000) == mended.filter(tap => tap >= 14_000)
  expect text_of(tab, "#score") == "97%" and linked_taps(tab) == mended
  reopen_last_take(tab)
  expect linked_taps(tab) == mended
  tab.press("escape")
  expect text_of(tab, ".best") == "Best 97%"
}

test "a press gets the take's slip, and Undo goes back to the slipped take that was opened" {
  tab = open_kept(perfect.map(tap => tap + 200))
  tab.click("Line it up")
  reopen_last_take(tab)
  punch_in(tab, "Canter behind the rock at 0:25", 22_860, [25_939, 26_060, 26_250], until: 29_000)
  expect linked_taps(tab) == perfect.filter(tap => tap != 26_240)
    and text_of(tab, "#score") == "98%"
  tab.click("Undo")
  expect text_of(tab, "#score") == "100%" and text_of(tab, "#slip") == "200 ms earlier"
  expect tab.is_disabled("Undo")
}

test "with no presses, the stretch is emptied" {
  tab = open_page()
  record_take(tab, (Scene.gulch.reel().footfall_times() + [6500, 7000]).sorted(), scene: :gulch)
  expect text_of(tab, "#score") == "97%"
  punch_in(tab, "Halt at 0:06", 3000, [], until: 9990)
  expect tab.is_visible("Clop")
  wait(260ms)
  expect text_of(tab, "#score") == "100%"
}

test "a punch-in that would leave no clops is dropped, and says so" {
  tab = open_page()
  record_take(tab, walk)
  punch_in(tab, "Walk at 0:01", -1800, [], until: 12_500)
  expect tab.is_visible("That would have left no clops, so the punch-in was dropped.")
  expect cued(200) == walk and linked_taps(tab) == walk and tab.is_disabled("Undo")
}

test "a punch-in that changes nothing isn't a step" {
  tab = open_kept(walk + [10_200])
  punch_in(tab, first_trot, 7200, [10_200], until: 17_500)
  expect linked_taps(tab) == walk + [10_200] and tab.is_disabled("Undo")
}

test "the first passage starts on the title card, where a press sounds and isn't recorded" {
  tab = open_kept(walk, slip: 300)
  punch_in(tab, "Walk at 0:01", -1800, [-100], until: -50)
  expect text_of(tab, ".title-card strong") == "The Stranger" and Speaker.clop.calls.size == 1
  wait(50ms)
  tab.press("f")
  wait(13s)
  expect linked_taps(tab) == [300]
}

test "the shells stay while they're played, even after the film's end" {
  tab = open_kept(walk)
  punch_in(tab, "Canter at 0:26", 23_640, [30_000, 31_760, 31_761, 33_000], until: 34_990)
  expect tab.is_visible("Clop")
  wait(260ms)
  expect linked_taps(tab) == walk + [30_000, 31_760]
}

test "a punch-in that's cut, or hidden before its passage ends, leaves the take as it was" {
  (way, time) = each(("escape", 11_000), ("escape", 16_000), ("Cut", 11_000), ("hide", 14_900))
  tab = open_page()
  record_take(tab, walk)
  punch_in(tab, first_trot, 7200, [10_200, 10_500], until: time)
  hushes = Speaker.hush.calls.size
  match way {
    "escape" => tab.press("escape")
    "Cut" => tab.click("Cut")
    else => {
      tab.hide()
      tab.show()
    }
  }

  expect Speaker.hush.calls.size > hushes and is_paused_at(tab, "0:09") and tab.is_focused("Play")
  expect linked_taps(tab) == walk and tab.is_disabled("Undo")
  reopen_last_take(tab)
  expect linked_taps(tab) == walk
}

test "hiding the tab once the passage has ended keeps the punch-in, and waits for Play" {
  tab = open_page()
  record_take(tab, walk)
  punch_in(tab, first_trot, 7200, [10_200, 10_500], until: each(15_000, 15_100))
  tab.hide()
  tab.show()
  expect is_paused_at(tab, "0:09") and text_of(tab, "#score") == "24%"
  reopen_last_take(tab)
  expect linked_taps(tab) == walk + [10_200, 10_500] and text_of(tab, "#score") == "24%"
}

test "Retake starts the punch-in again, R doesn't, and the take's steps outlast both" {
  tab = open_kept(walk.map(tap => tap + 10))
  tab.click("Earlier")
  punch_in(tab, first_trot, 7200, [10_210], until: 11_000)
  tab.press("r")
  expect Speaker.play.calls.size == 1
  tab.click("Retake")
  expect tab.is_focused("Clop") and cued(7200) == walk[14..] and Speaker.play.calls.size == 2
  wait(3370ms)
  tab.press("f")
  wait(7s)
  expect linked_taps(tab) == walk + [10_500]
  tab.click("Undo")
  expect linked_taps(tab) == walk
  tab.click("Undo")
  expect text_of(tab, "#slip") == "No slip"
}

test "Back to a friend's link cuts a punch-in" {
  tab = open_page("/?taps=4700&scene=stranger")
  tab.click(css(".finds"))
  tab.press("escape")
  record_take(tab, walk)
  punch_in(tab, first_trot, 7200, [10_200], until: 16_000)
  tab.back()
  expect is_paused_at(tab, "0:00") and tab.is_visible("A friend's take of The Stranger")
  expect text_of(tab, "#totals") == "1 of 90 footfalls, 100 ms early"
  tab.press("escape")
  tab.click("Last take")
  expect linked_taps(tab) == walk
}

test "the listener hears the earlier clops and then the new ones, and never a later one" {
  tab = open_kept(perfect)
  punch_in(tab, barn, 12_000, [], until: 14_000)
  expect text_of(tab, "#imagined") == "A trotting horse"
  wait(4900ms)
  expect text_of(tab, "#imagined") == "A horse, standing still"
  tab.press("escape")

  punch_in(tab, barn, 12_000, List.filled_by(12, i => 15_000 + 150 * i), until: 16_650)
  expect text_of(tab, "#imagined") == "A horse with 8 legs"
}

test "a creature is found on the press that makes it, though the slip puts that clop later" {
  tab = open_kept([1200], slip: 300)
  punch_in(tab, barn, 12_000, [12_100, 12_400, 12_700, 13_000, 13_300], until: 13_300)
  expect text_of(tab, ".finds") == "0 of 12 found"
  tab.press("escape")
  punch_in(tab, barn, 12_000, [15_000, 15_300, 15_600, 15_900, 16_200], until: 16_200)
  expect tab.texts(css(".found h3")) == ["A trotting horse"]
}

test "a notice waits until the punch-in is over" {
  notice = "The link is copied. It plays this take."
  tab = open_kept(walk)
  tab.click("Copy link")
  punch_in(tab, first_trot, 7200, [], until: 7500)
  expect not tab.is_visible(notice)
  tab.press("escape")
  expect tab.is_visible(notice)
}

test "the lamp is lit just while a press would count, which the slip moves" {
  (slip, on, off) = each((0, 14_880, 17_280), (-200, 15_080, 17_480))
  tab = open_kept(walk, slip: slip)
  expect tab.count(css("#lamp")) == 0

  // A press brings the page up to its own millisecond.
  punch_in(tab, barn, 12_000, [on - 1], until: on - 1)
  expect text_of(tab, "#lamp") == "Get ready. Presses don't count yet."
  for gap in [1, off - on - 1] {
    drum(tab, [gap], 1)
    expect text_of(tab, "#lamp.lit") == "Presses count now!"
  }

  drum(tab, [1], 1)
  expect text_of(tab, "#lamp") == "Stop. Presses no longer count." and tab.count(css(".lit")) == 0
  wait(2500ms)
  expect linked_taps(tab) == walk.map(tap => tap + slip) + [14_880, 17_279]
}

test "the desk names the passage, and its bar follows the film through it" {
  tab = open_kept(walk)
  punch_in(tab, barn, 12_000, [14_000], until: 14_000)
  expect tab.texts(css(".desk h2")) == ["Punching in", "The Stranger: Trot behind the barn"]
  expect bar(tab, "The passage so far") == "0 of 2400"
  drum(tab, [2200], 1)
  expect bar(tab, "The passage so far") == "1200 of 2400"
}

// Where these marks are on the strip, which has a unit for each 5 ms.
fn strip_time(tab: BrowserTab, selector: Str, name: Str) -> F64? {
  5.0 * (try tab.attribute(css(selector), name)?.to_float())
}

test "the strip marks the stretch, with the new clops in it and not the old, and hides the cues" {
  tab = open_kept([14_700, 15_000, 16_500, 17_400])
  punch_in(tab, barn, 12_000, [], until: 14_000)
  expect strip_time(tab, ".stretch", "x") == 14_880.0
  expect strip_time(tab, ".stretch", "width") == 2400.0
  expect tab.count(css(".tap, .stray")) == 2

  // The horse is hidden for 8 of the 28 footfalls within the strip's reach.
  drum(tab, [2250], 1)
  expect tab.count(css(".horseshoe")) == 20 and tab.is_visible("Keep going!")
  expect tab.count(css(".tap")) == 3
  tab.press("escape")
  expect tab.count(css(".stretch")) == 0 and tab.count(css(".tap")) == 4
}

test "a punch-in can be made, retaken and undone by keyboard alone" {
  tab = open_kept(walk)
  tab_to(tab, "Punch in on {first_trot}")
  tab.press("enter")
  tab_to(tab, "Retake")
  tab.press("space")
  expect Speaker.clop.calls.is_empty()
  wait(3060ms)
  tab.press("space")
  wait(7500ms)
  expect text_of(tab, "#score") == "23%"
  tab_to(tab, "Undo")
  tab.press("enter")
  expect text_of(tab, "#score") == "22%"
}

fn tab_to(tab: BrowserTab, label: Str) {
  for _ in 0..20 {
    if not tab.is_focused(label) { tab.press("tab") }
  }

  expect tab.is_focused(label)
}

test "the cutting room fits a phone, with the lamp, the strip and the shells in sight together" {
  tab = open_kept(perfect.map(tap => tap + 200), slip: 300)
  tab.resize(360, 660)
  expect not tab.overflows_horizontally(css("html"))

  // Later doesn't move from under a finger as the slip and the advice change.
  top = tab.bounding_box(css(".transport")).y
  later = tab.bounding_box("Later")
  tab.click("Line it up")
  scrolled = tab.bounding_box(css(".transport")).y - top
  expect tab.bounding_box("Later").x == later.x
    and tab.bounding_box("Later").y == later.y + scrolled

  punch_in(tab, "Canter at 0:26", 23_640, [], until: 24_000)
  (lamp, film) = (tab.bounding_box(css("#lamp")), tab.bounding_box(css(".film")))
  shells = tab.bounding_box("Clop")
  expect lamp.y >= 0.0 and lamp.width <= film.width and shells.y + shells.height <= 661.0
  expect not tab.overflows_horizontally(css("html"))
}
