// Recording a take.
import test_tabs { css, wait }
import ./helpers { SilentSpeaker, bar, drum, open_page, playbacks, record_take, text_of }
import ./sound/speaker { Speaker }

with test_tabs, Speaker = SilentSpeaker {}

test "a take counts down, and begins with nothing left from the rehearsal" {
  tab = open_page()
  drum(tab, [300], 6)
  tab.click("Record The Stranger")
  expect text_of(tab, ".count") == "3" and text_of(tab, "#imagined") == "Nothing yet"
  expect tab.is_focused("Clop") and tab.is_visible("Stand by")
  wait(2500ms)
  expect text_of(tab, ".count") == "1"
  wait(1s)
  expect tab.count(css(".title-card")) == 0 and tab.is_visible("Recording")
}

test "a clop in the countdown moves a shell, though the listener doesn't hear it" {
  tab = open_page()
  tab.click("Record The Stranger")
  tab.press("j")
  expect tab.count(css(".struck")) == 1 and text_of(tab, "#imagined") == "Nothing yet"
}

test "playback has each tap at the millisecond it was made, and none from the countdown" {
  tab = open_page()
  record_take(tab, [-500, 1203, 1237, 1237, 9001, 31_700])
  expect Speaker.clop.calls.size == 6
  expect playbacks() == [[1203, 1237, 1237, 9001, 31_700]]
}

test "a take keeps the taps in its first and last milliseconds, and none from just before" {
  record_take(open_page(), [-1, 0, 31_759])
  expect Speaker.clop.calls.size == 3 and playbacks() == [[0, 31_759]]
}

test "a tap that's nearly on a footfall isn't moved onto it, whatever it's made with" {
  tab = open_page()
  tab.click("Record The Stranger")
  wait(3s)

  // The footfalls are at 1200, 1650, 2100 and 2550.
  wait(1201ms)
  tab.press("j")
  wait(448ms)
  tab.press("space")
  wait(453ms)
  tab.click("Clop")
  wait(446ms)
  tab.press("enter")
  wait(30s)
  expect playbacks() == [[1201, 1649, 2102, 2548]]
}

test "a retake silences the old take, and starts with an empty track" {
  tab = open_page()
  record_take(tab, [1203])
  hushes = Speaker.hush.calls.size
  tab.press("r")
  expect Speaker.hush.calls.size > hushes and tab.is_focused("Clop")
  wait(36s)
  expect playbacks() == [[1203], []]
}

test "a slip onto R doesn't spoil a take, and Escape cuts it" {
  tab = open_page()
  tab.click("Record The Stranger")
  wait(5s)
  tab.press("r")
  expect tab.is_visible("Recording")
  tab.press("escape")
  wait(40s)
  expect tab.is_visible("First, rehearse") and playbacks().is_empty()
}

test "a slip onto R doesn't lose a take whose player is still clopping as the film ends" {
  tab = open_page()
  tab.click("Record The Stranger")

  // The film is 31,760 ms long.
  drum(tab, [3000 + 31_400, 300, 300], 1)
  wait(300ms)
  tab.press("r")
  wait(3s)
  expect tab.is_visible("Your take of The Stranger") and playbacks() == [[31_400, 31_700]]
}

test "the shells stay for as long as they're played, and the screening follows from its start" {
  (gap, key) = each((130, "space"), (450, "j"), (1000, "enter"), (1900, "f"))
  tab = open_page()
  tab.click("Record The Stranger")
  wait(Duration.from_ms(33_000 - gap))

  // These go from 30,000 ms into the film until well after its end, at 31,760.
  presses = List.filled_by(8000 / gap, i => 30_000 + gap * i)
  for _ in presses {
    wait(Duration.from_ms(gap))
    expect tab.is_visible("Clop")
    tab.press(key)
  }

  wait(2500ms)
  expect Speaker.clop.calls.size == presses.size
  expect playbacks() == [presses.filter(time => time <= 31_760)]
  expect text_of(tab, "#timecode") == "0:00 / 0:31" and tab.is_visible("Pause")
}

test "the strip hides the footfalls behind the barn until the horse is out again" {
  tab = open_page()
  tab.click("Record The Stranger")

  // The horse is hidden from 15.0 s to 17.4 s, for 8 of the 28 footfalls within the strip's reach.
  wait(19_250ms)
  expect text_of(tab, "#on-film") == "Trot behind the barn"
  expect tab.count(css(".horseshoe")) == 20 and tab.is_visible("Keep going!")
  wait(1250ms)
  expect tab.count(css(".horseshoe")) == 29 and tab.is_visible("the barn")
}

test "in the countdown, the desk names the scene, and its bar hasn't moved" {
  tab = open_page()
  tab.click("Record Dry Gulch")
  wait(1s)
  expect tab.texts(css(".desk h2")) == ["Stand by", "Scene 2: Dry Gulch"]
  expect bar(tab, "The scene so far") == "0 of 37560"
  drum(tab, [7000], 1)
  expect bar(tab, "The scene so far") == "5000 of 37560"
}
