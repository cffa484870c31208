// Slipping a take's track.
import test_tabs { BrowserTab, css, wait }
import ./helpers { SilentSpeaker, linked_taps, open_kept, open_link, open_page, record_take }
import ./helpers { perfect, reopen_last_take, text_of, walk }
import ./sound/speaker { Speaker }

with test_tabs, Speaker = SilentSpeaker {}

fn figures(tab: BrowserTab) -> List<Text> { [text_of(tab, "#slip"), text_of(tab, "#score")] }

fn click_times(tab: BrowserTab, label: Str, times: Int) {
  for _ in 0..times { tab.click(label) }
}

test "a clop that slips off the film is left out, and returns even after a reload" {
  tab = open_page()
  record_take(tab, [50] + walk)
  expect figures(tab) == ["No slip", "21%"]
  expect text_of(tab, "#totals") == "20 of 90 footfalls, 1 stray clop"
  click_times(tab, "Earlier", 5)
  expect figures(tab) == ["50 ms earlier", "17%"] and linked_taps(tab)[..2] == [0, 1150]
  expect tab.count(css(".stray")) == 1
  tab.click("Earlier")
  expect figures(tab) == ["60 ms earlier", "16%"] and linked_taps(tab)[0] == 1140
  expect text_of(tab, "#totals") == "20 of 90 footfalls, 60 ms early"
  expect tab.count(css(".stray")) == 0

  reopen_last_take(tab)
  expect figures(tab) == ["60 ms earlier", "16%"]
  click_times(tab, "Later", 6)
  expect figures(tab) == ["No slip", "21%"] and linked_taps(tab) == [50] + walk
}

test "the track slips 30 times either way and no more, and the button keeps the focus" {
  (label, slip) = each(("Earlier", "300 ms earlier"), ("Later", "300 ms later"))
  tab = open_kept(walk)
  tab.focus(label)
  for _ in 0..30 {
    expect not tab.is_disabled(label)
    tab.press("enter")
  }

  expect tab.is_disabled(label) and tab.is_focused(label) and text_of(tab, "#slip") == slip
  tab.press("enter")
  expect text_of(tab, "#slip") == slip

  // The press that did nothing wasn't a step.
  tab.click("Undo")
  expect text_of(tab, "#slip") == slip.replace("300", "290")
}

test "slipping pauses the screening where it is, and Play goes on with the slipped track" {
  tab = open_kept(walk)
  tab.set_frame_rate(50)
  tab.click("Play")
  wait(3160ms)
  hushes = Speaker.hush.calls.size
  tab.click("Later")
  wait(2s)
  expect tab.is_visible("Play") and Speaker.hush.calls.size > hushes
  paused = tab.value("Position in the film").to_int() else panic("the slider has a number")
  expect 3080 <= paused <= 3100
  tab.click("Play")
  expect Speaker.play.calls[1].args.cues.map(cue => cue.tap) == List.filled_by(15, i => 5 + i)
}

test "the listener and the notes follow the slipped track" {
  tab = open_kept(walk)
  tab.type("Position in the film", "1200")
  expect text_of(tab, "#imagined") == "Something with hooves"
  click_times(tab, "Later", 5)
  expect text_of(tab, "#imagined") == "Nothing yet"
  expect tab.texts(css(".facts"))[0] == "0:01 · Walk · 20 of 20 footfalls, 50 ms late"
}

test "a take whose only clop has slipped off the film is still kept, and can be slipped back" {
  tab = open_kept([31_760])
  tab.click("Later")
  expect linked_taps(tab).is_empty()
  reopen_last_take(tab)
  tab.click("Earlier")
  expect linked_taps(tab) == [31_760]
}

test "a new take has no slip" {
  tab = open_kept(walk)
  tab.click("Later")
  tab.press("escape")
  record_take(tab, [1200])
  expect text_of(tab, "#slip") == "No slip" and linked_taps(tab) == [1200]
}

test "a friend's take, the professional's and one with no clops can't be edited" {
  whose = each("friend", "professional", "empty", "own")
  tab = open_page(if whose == "friend" { "/?taps=1215&scene=stranger" } else { "/" })
  match whose {
    "professional" => tab.click("Watch a professional")
    "empty" => record_take(tab, [])
    "own" => record_take(tab, [1215])
    else => {}
  }

  expect tab.is_visible("The director's notes")
  expect tab.count(css("button", text: "Punch in")) == if whose == "own" { 7 } else { 0 }
  for label in ["Earlier", "Later", "Line it up", "Undo"] {
    expect tab.is_visible(label) == (whose == "own")
  }
}

test "a late track is lined up on the director's advice, and that can be undone" {
  tab = open_page()
  record_take(tab, perfect.map(tap => tap + 200))
  expect figures(tab) == ["No slip", "35%"]
  expect text_of(tab, "#advice") == "Your track is 200 ms late. Lined up, it would score 100%."
  tab.click("Line it up")
  expect figures(tab) == ["200 ms earlier", "100%"] and linked_taps(tab) == perfect
  expect tab.count(css("#advice")) == 0 and tab.is_visible("Play")

  tab.click("Undo")
  expect figures(tab) == ["No slip", "35%"]
  reopen_last_take(tab)
  expect figures(tab) == ["No slip", "35%"]
  tab.press("escape")
  expect text_of(tab, ".best") == "Best 100%"
}

test "a small gain gets no advice, and lining up twice is one step" {
  tab = open_page()
  record_take(tab, [1425])
  expect figures(tab) == ["No slip", "0%"] and tab.count(css("#advice")) == 0
  click_times(tab, "Line it up", 2)
  expect figures(tab) == ["210 ms earlier", "1%"] and linked_taps(tab) == [1215]
  tab.click("Undo")
  expect figures(tab) == ["No slip", "0%"] and tab.is_disabled("Undo")
}

test "the advice follows the slip, and isn't given about a friend's take" {
  late = perfect.map(tap => tap + 200)
  tab = open_kept(late, slip: -290)
  expect text_of(tab, "#advice") == "Your track is 90 ms early. Lined up, it would score 100%."
  friend = open_link(late)
  expect text_of(friend, "#score") == "35%" and friend.count(css("#advice")) == 0
}
