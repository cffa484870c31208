// The director's notes and figures, beside his advice on the whole take.
import test_tabs { BrowserTab, css }
import ./helpers { SilentSpeaker, linked_taps, open_kept, open_link, perfect, text_of }
import ./sound/speaker { Speaker }

with test_tabs, Speaker = SilentSpeaker {}

fn notes_and_figures(tab: BrowserTab) -> Text { text_of(tab, "#totals, .words, .facts") }

test "a take that's 200 ms late isn't told that it's rushing, and nor is its link" {
  tab = open_kept(perfect.map(tap => tap + 200))
  expect text_of(tab, "#score") == "35%"
  expect text_of(tab, "#advice") == "Your track is 200 ms late. Lined up, it would score 100%."
  expect text_of(tab, "#totals") == "58 of 90 footfalls, 32 stray clops"
  expect tab.texts(css(".words"))[..4] == [
    "A fine horse, but it's in some other picture.",
    "Again! A fine horse, but it's in some other picture.",
    "What happened to him behind the barn?",
    "Must I repeat myself? A fine horse, but it's in some other picture.",
  ]
  facts = tab.texts(css(".facts"))
  expect facts[1..4] == [
    "0:10 · Trot · 15 of 16 footfalls",
    "0:15 · Trot behind the barn · 8 of 8 footfalls",
    "0:17 · Trot · 10 of 10 footfalls",
  ]
  expect facts[4].ends_with(", 2 ms late")

  friend = open_link(linked_taps(tab))
  expect notes_and_figures(friend) == notes_and_figures(tab) and friend.count(css("#advice")) == 0
  tab.click("Line it up")
  expect text_of(tab, "#score") == "100%"
}

test "a take that's 200 ms early isn't told that it's dragging" {
  tab = open_kept(perfect.map(tap => tap - 200))
  expect text_of(tab, "#score") == "35%"
  expect text_of(tab, "#totals") == "58 of 90 footfalls, 32 stray clops"
  expect not notes_and_figures(tab).contains("dragging")
  expect not notes_and_figures(tab).contains("ms late")
}

test "a take that's 150 ms late has no figure that says early" {
  tab = open_kept(perfect.map(tap => tap + 150))
  expect text_of(tab, "#score") == "12%"
  expect text_of(tab, "#totals") == "24 of 90 footfalls, 66 stray clops"
  expect not notes_and_figures(tab).contains("early")
}

test "notes and figures that agree with the advice are kept" {
  tab = open_kept(perfect.map(tap => tap + 60))
  expect text_of(tab, "#score") == "75%"
  expect text_of(tab, "#totals") == "90 of 90 footfalls, 60 ms late"
  expect tab.texts(css(".words")).count(words => words.contains("You're dragging")) == 7
}

test "a take that earns no advice can be told that it's rushing" {
  tab = open_kept(perfect.map(tap => if 10_200 <= tap <= 14_700 { tap - 60 } else { tap }))
  expect text_of(tab, "#score") == "95%" and tab.count(css("#advice")) == 0
  expect tab.texts(css(".words"))[1] == "You're rushing. His feet get there before he does."
  expect tab.texts(css(".facts"))[1] == "0:10 · Trot · 16 of 16 footfalls, 60 ms early"
}

test "the notes follow the advice, even for a lag that's more than a slip can take out" {
  (lag, slip, advice) = each((-421, 0, " ms late"), (200, 300, "is 500 ms late"))
  tab = open_kept(perfect.map(tap => tap + lag), slip: slip)
  expect text_of(tab, "#advice").contains(advice)
  expect not notes_and_figures(tab).contains("rushing")
  expect not notes_and_figures(tab).contains("ms early")
}

test "a link has no slip, so its notes follow the advice that it earns itself" {
  tab = open_kept(perfect.map(tap => tap + 200), slip: 300)
  expect text_of(tab, "#score") == "60%"
  expect text_of(tab, "#totals") == "88 of 90 footfalls, 2 stray clops"
  expect tab.texts(css(".words"))[1] == "A fine horse, but it's in some other picture."

  friend = open_link(linked_taps(tab))
  expect text_of(friend, "#score") == "60%"
  expect text_of(friend, "#totals") == "88 of 90 footfalls, 2 stray clops, 32 ms early"
  expect friend.texts(css(".words"))[1] == "You're rushing. His feet get there before he does."
}

// The take has a steady lag and a slip, and from some footfall on it may be off by more or less.
test "nothing that the director says of a take contradicts his advice" (
  lag_choice: u8,
  slip_choice: u8,
  turn: u8,
  wobble: i8,
) {
  set_time_limit(120s)
  lag = Int(lag_choice) % 61 * 10 - 300
  slip = [0, 0, 0, -300, -120, -10, 10, 120, 300][Int(slip_choice) % 9]
  var taps = List<Int>()
  for i, time in perfect {
    taps.push(time + lag + (if i >= Int(turn) { Int(wobble) } else { 0 }))
  }

  tab = open_kept(taps.sorted(), slip: slip)
  (advice, said) = (text_of(tab, "#advice"), notes_and_figures(tab))
  if advice.contains("ms late") {
    expect not said.contains("rushing") and not said.contains("ms early")
  }

  if advice.contains("ms early") {
    expect not said.contains("dragging") and not said.contains("ms late")
  }

  // A link has no slip, so it's only sure to earn the same advice if it can be lined up as well.
  is_steady = wobble == 0 or Int(turn) >= perfect.size
  if slip == 0 or is_steady and (lag + slip).abs() <= 300 {
    expect notes_and_figures(open_link(linked_taps(tab))) == said
  }
}
