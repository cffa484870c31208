import json
import test_tabs { BrowserTab, becomes_true, css, open_tab, wait }
import ./film/scenes { Scene }
import ./review/kept { KeptTake }
import ./track { Cue }
import ./sound/speaker { Speaker, lead_time }

// Tests read what was played from the port's calls.
pub data SilentSpeaker {}

pub SilentSpeaker is Speaker {
  fn clop(self, _tap: Int, _stamp: F64) {}
  fn wake(self) -> Speaker.wake { :awake }
  fn play(self, _cues: List<Cue>) {}
  fn wait_for_stop(self) -> Speaker.wait_for_stop { :silent }
  fn hush(self) {}
}

// The Stranger's walk, dead on. That's 20 of its 90 footfalls, which scores 22%.
pub const walk = List.filled_by(20, i => 1200 + 450 * i)

// A clop on each of The Stranger's footfalls.
pub const perfect = Scene.stranger.reel().footfall_times()

pub fn text_of(tab: BrowserTab, selector: Str) -> Text { tab.texts(css(selector)).join("|") }

// How far a bar of progress has got, such as "1200 of 2400".
pub fn bar(tab: BrowserTab, label: Str) -> Text {
  ["value", "max"]
    .map(name => tab.attribute(css("[aria-label='{label}']"), name) else "none")
    .join(" of ")
}

// Goes round these gaps so many times, with a press after each.
pub fn drum(tab: BrowserTab, gaps: [Int], times: Int) {
  for _ in 0..times {
    for gap in gaps {
      wait(Duration.from_ms(gap))
      tab.press("f")
    }
  }
}

// Presses at these times in the film, which is now at `from`, and gives the time of the last.
pub fn press_at(
  tab: BrowserTab,
  from: Int,
  presses: [Int],
  after_each: fn() = do_nothing,
) -> ignorable Int {
  var now = from
  for press in presses {
    drum(tab, [press - now], 1)
    after_each()
    now = press
  }

  now
}

pub fn do_nothing() {}

// Presses in the same way, and gives the listener's caption after each.
pub fn captions_of(tab: BrowserTab, from: Int, presses: [Int]) -> List<Text> {
  var captions = List<Text>()
  press_at(tab, from, presses, after_each: () => captions.push(text_of(tab, "#imagined")))
  captions
}

// The delay before each clop, for each time that a track was handed to the speaker.
pub fn playbacks() -> List<List<Int>> {
  Speaker.play.calls.map(call => call.args.cues.map(cue => cue.delay))
}

// The times in the film of the clops that were last handed to the speaker, if it was at `from`.
pub fn cued(from: Int) -> List<Int> {
  delays = playbacks().last() else panic("nothing was played")
  delays.map(delay => from + delay)
}

// A page with few frames, so that a whole scene is quick to run.
pub fn open_page(address: Str = "/") -> BrowserTab {
  tab = open_tab(address)
  tab.set_frame_rate(4)
  tab
}

// This doesn't use the page's own code for links, since it checks that.
pub fn link_to(taps: [Int], scene: Scene = :stranger) -> Text {
  "/?taps={taps.map(tap => "{tap}").join("-")}&scene={scene.name}"
}

pub fn open_link(taps: [Int], scene: Scene = :stranger) -> BrowserTab {
  open_page(link_to(taps, scene: scene))
}

// Begins a take with presses at these times, and gives the time of the last.
pub fn begin_take(tab: BrowserTab, taps: [Int], scene: Scene = :stranger) -> ignorable Int {
  tab.click("Record {scene.title}")
  press_at(tab, -3000, taps)
}

// Records a scene with taps at these times, and waits until its screening has just begun.
pub fn record_take(tab: BrowserTab, taps: [Int], scene: Scene = :stranger) {
  now = begin_take(tab, taps, scene: scene)

  // The film has to end, and the shells have to be still for two seconds.
  wait(Duration.from_ms(max(scene.reel().length - now, 2000)))
  expect becomes_true(1s, () => tab.is_visible("Pause"))
}

// Opens a take as its scene's last take, which is quicker than recording it.
pub fn open_kept(taps: [Int], slip: Int = 0, scene: Scene = :stranger) -> BrowserTab {
  tab = open_page()
  tab.store(:local, "take/{scene.name}", json.encode(KeptTake { taps, slip }))
  tab.click("Last take")
  tab
}

// This leaves the screening first, since a fake speaker can't be hushed as its tab unloads.
pub fn reopen_last_take(tab: BrowserTab) {
  tab.press("escape")
  tab.reload()
  tab.click("Last take")
}

// The clops in the link that "Copy link" gives.
pub fn linked_taps(tab: BrowserTab) -> List<Int> {
  tab.click("Copy link")
  (_, some(query)) = (tab.copied() else "").cut_text("?taps=") else panic("no link was copied")
  (taps, _) = query.cut('&')
  taps.split('-').list().filter_map(tap => tap.to_int())
}

// Punches in on a note whose film starts at `from`, presses at these times, and waits for the film
// to reach `until`.
pub fn punch_in(tab: BrowserTab, note: Str, from: Int, presses: [Int], until: Int) {
  tab.click("Punch in on {note}")
  now = press_at(tab, from - lead_time, presses)
  wait(Duration.from_ms(until - now))
}
