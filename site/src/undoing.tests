// Undo, and what's kept after an edit.
import test_tabs { css, wait }
import ./helpers { SilentSpeaker, linked_taps, open_kept, open_page, record_take }
import ./helpers { reopen_last_take, text_of, walk }
import ./sound/speaker { Speaker }

with test_tabs, Speaker = SilentSpeaker {}

test "Undo takes back one slip at a time, as far as the take that was opened" {
  tab = open_kept(walk, slip: -20)
  expect tab.is_disabled("Undo")
  for label in ["Later", "Later", "Earlier"] { tab.click(label) }
  tab.focus("Undo")
  for slip in ["No slip", "10 ms earlier", "20 ms earlier"] {
    expect not tab.is_disabled("Undo")
    tab.press("enter")
    expect text_of(tab, "#slip") == slip
  }

  expect tab.is_disabled("Undo") and tab.is_focused("Undo")
  tab.press("enter")
  expect linked_taps(tab) == walk.map(tap => tap - 20)
}

test "undoing pauses the screening where it is" {
  tab = open_kept(walk)
  tab.click("Later")
  tab.click("Play")
  wait(3500ms)
  hushes = Speaker.hush.calls.size
  tab.click("Undo")
  wait(2s)
  expect tab.is_visible("Play") and text_of(tab, "#timecode") == "0:03 / 0:31"
  expect Speaker.hush.calls.size > hushes and Speaker.play.calls.size == 1
}

test "an undo is kept as the last take, and the best score doesn't fall" {
  tab = open_page()
  record_take(tab, walk.map(tap => tap + 10))
  tab.click("Earlier")
  expect text_of(tab, "#score") == "22%"
  tab.click("Undo")
  reopen_last_take(tab)
  expect text_of(tab, "#score") == "21%" and text_of(tab, "#slip") == "No slip"
  tab.press("escape")
  expect text_of(tab, ".best") == "Best 22%"
}

test "leaving a take forgets its steps" {
  tab = open_kept(walk)
  tab.click("Later")
  tab.press("escape")
  if each(true, false) { tab.click("Last take") } else { record_take(tab, [1200]) }
  expect tab.is_disabled("Undo")
}

test "of two tabs that edit the same take, the one that did so last is kept" {
  (first, second) = (open_kept(walk), open_page())
  second.click("Last take")
  first.click("Later")
  second.click("Earlier")
  expect text_of(first, "#slip") == "10 ms later" and text_of(second, "#slip") == "10 ms earlier"
  first.click("Undo")
  reopen_last_take(second)
  expect linked_taps(second) == walk
}
