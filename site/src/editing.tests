// Any run of edits, against a plain model that's written from the README's words.
import test_tabs { BrowserTab, wait }
import ./helpers { SilentSpeaker, cued, linked_taps, open_kept, punch_in }
import ./helpers { reopen_last_take, text_of }
import ./sound/speaker { Speaker }

with test_tabs, Speaker = SilentSpeaker {}

const length = 31_760

// The Stranger's first passage, its last, and two that meet.
table Part | note: Str                        | start: Int | end: Int {
  first    | "Walk at 0:01"                   | 1200       | 10_200
  canter   | "Canter at 0:20"                 | 20_400     | 25_860
  rock     | "Canter behind the rock at 0:25" | 25_860     | 26_640
  last     | "Canter at 0:26"                 | 26_640     | 29_760
}

fn Part.has(self, time: Int) -> Bool {
  (self == :first or time >= @start - 120) and (self == :last or time < @end - 120)
}

// Where the clops are now, even those that are off the film.
data Model { times: List<Int>, slip: Int }

fn Model.slipped(self, amount: Int) -> Model {
  if (@slip + amount).abs() > 300 { return self }
  Model { times: @times.map(time => time + amount), slip: @slip + amount }
}

fn Model.punched(self, part: Part, presses: [Int]) -> Model {
  made = presses.filter(press => 0 <= press <= length).map(press => press + @slip)
  times = @times.filter(time => not part.has(time)) + made.filter(time => part.has(time))
  if times.is_empty() { self } else { Model { ..self, times: times.sorted() } }
}

// Times are drawn from around the ends of the film and of the stretches, where mistakes would be.
const edges = [0, 10_080, 20_280, 25_740, 26_520, 31_760]
const nudges = [0, -1, 1, -10, 10, -300, 299, -301, 300, 150]

fn near_edge(drawn: u8, choices: [Int]) -> Int {
  choices[Int(drawn) % choices.size] + nudges[Int(drawn) / choices.size % nudges.size]
}

type Few = List<u8> where it.size <= 4
type Ending = finish | cut | hide
type Step = earlier | later | undo | reopen | punch(part: Part, presses: Few, ending: Ending)
type Steps = List<Step> where it.size <= 5

// Nothing is pressed before the film starts, or after the punch-in has finished.
fn presses_for(part: Part, drawn: [u8]) -> List<Int> {
  reached = edges.filter(edge => part.start - 2000 < edge <= part.end + 2000)
  var presses = List<Int>()
  for time in drawn.map(it => near_edge(it, reached)).sorted() {
    if time < max(part.end, presses.last() else 0) + 2000 { presses.push(time) }
  }

  presses
}

fn punch(tab: BrowserTab, part: Part, presses: [Int], ending: Ending) {
  punch_in(tab, part.note, part.start - 3000, presses, until: max(part.end, presses.last() else 0))
  match ending {
    :finish => wait(3s)
    :cut => tab.press("escape")
    :hide => {
      tab.hide()
      tab.show()
    }
  }
}

fn played(tab: BrowserTab) -> List<Int> {
  tab.type("Position in the film", "0")
  tab.click("Play")
  tab.click("Pause")
  cued(0)
}

test "after any edits, the screening, the link and the last take play the same clops" (
  first: u8,
  others: Few,
  slip_choice: u8,
  steps: Steps,
) {
  set_time_limit(120s)
  taps = ([first] + others).map(drawn => near_edge(drawn, edges).clamp(0, length)).sorted()
  slip = [0, -10, 10, -300, 300, -290, 290][Int(slip_choice) % 7]
  tab = open_kept(taps, slip: slip)
  tab.set_frame_rate(1)
  var model = Model { times: taps.map(tap => tap + slip), slip }, earlier = List<Model>()
  for step in steps + [Step.reopen] {
    before = copy model
    match step {
      :earlier | :later => {
        tab.focus(if step == :later { "Later" } else { "Earlier" })
        tab.press("enter")
        model = model.slipped(if step == :later { 10 } else { -10 })
      }
      :undo => {
        tab.focus("Undo")
        tab.press("enter")
        if earlier.pop() is some(restored) { model = restored }
      }
      :reopen => {
        reopen_last_take(tab)
        earlier.clear()
      }
      :punch(part, drawn, ending) => {
        presses = presses_for(part, drawn)
        punch(tab, part, presses, ending)
        if ending != :cut { model = model.punched(part, presses) }
      }
    }

    if step != :undo and model != before { earlier.push(before) }
    on_film = model.times.filter(time => 0 <= time <= length)
    expect played(tab) == on_film and linked_taps(tab) == on_film
    expect text_of(tab, "#slip")
      .starts_with(if model.slip == 0 { "No" } else { "{model.slip.abs()} " })
    expect tab.is_disabled("Undo") == earlier.is_empty()
  }
}
