// Recording a take, and playing it back.
import test_tabs { css, wait }
import ./film/scenes { Scene }
import ./helpers { SilentSpeaker, drum, open_page, playbacks, record_take, text_of }
import ./sound/speaker { Speaker }

with test_tabs, Speaker = SilentSpeaker {}

test "a take counts down, and begins with nothing left from the rehearsal" {
  tab = open_page()
  drum(tab, [300], 6)
  tab.click("Record The Stranger")
  expect text_of(tab, ".count") == "3" and text_of(tab, "#imagined") == "Nothing yet"
  expect tab.is_focused("Clop") and tab.is_visible("Stand by")
  wait(2500ms)
  expect text_of(tab, ".count") == "1"
  wait(1s)
  expect tab.count(css(".title-card")) == 0 and tab.is_visible("Recording")
}

test "playback has each tap at the millisecond it was made, and none from the countdown" {
  tab = open_page()
  record_take(tab, [-500, 1203, 1237, 1237, 9001, 31_700])
  expect Speaker.clop.calls.size == 6
  expect playbacks() == [[1203, 1237, 1237, 9001, 31_700]]
}

test "a take keeps the taps in its first and last milliseconds, and none from just before" {
  record_take(open_page(), [-1, 0, 31_759])
  expect Speaker.clop.calls.size == 3 and playbacks() == [[0, 31_759]]
}

test "a tap that's nearly on a footfall isn't moved onto it, whatever it's made with" {
  tab = open_page()
  tab.click("Record The Stranger")
  wait(3s)

  // The footfalls are at 1200, 1650, 2100 and 2550.
  wait(1201ms)
  tab.press("j")
  wait(448ms)
  tab.press("space")
  wait(453ms)
  tab.click("Clop")
  wait(446ms)
  tab.press("enter")
  wait(30s)
  expect playbacks() == [[1201, 1649, 2102, 2548]]
}

test "the screening shows each creature when its taps sound, and stops at the end" {
  tab = open_page()
  record_take(tab, [5000, 5300, 5600, 5900, 6200])
  wait(4500ms)
  expect text_of(tab, "#imagined") == "Nothing yet"
  wait(2200ms)
  expect text_of(tab, "#imagined") == "A trotting horse" and text_of(tab, "#on-film") == "Walk"
  wait(30s)
  expect text_of(tab, "#timecode") == "0:31 / 0:31" and tab.is_visible("The End")
  tab.click("Play")
  expect text_of(tab, "#timecode") == "0:00 / 0:31" and playbacks().size == 2
}

test "pausing silences the track, and playing from the middle keeps its timing" {
  tab = open_page()
  record_take(tab, [1203, 9001, 9037, 20_000])
  hushes = Speaker.hush.calls.size
  tab.press("p")
  expect Speaker.hush.calls.size == hushes + 1
  tab.type("Position in the film", "9000")
  wait(5s)
  expect text_of(tab, "#timecode") == "0:09 / 0:31"
  tab.click("Play")
  expect playbacks().last() == [1, 37, 11_000]
}

test "holding P down pauses just once" {
  tab = open_page()
  record_take(tab, [1203])
  tab.key_down("p")
  tab.key_repeat("p")
  tab.key_up("p")
  expect tab.is_visible("Play") and playbacks().size == 1
}

test "keys pressed during a screening make no sound, and don't change the take" {
  tab = open_page()
  record_take(tab, [1203])
  for key in ["f", "j", "space", "enter"] { tab.press(key) }
  wait(1s)
  tab.type("Position in the film", "0")
  tab.click("Play")
  expect Speaker.clop.calls.size == 1 and playbacks() == [[1203], [1203]]
}

test "a retake silences the old take, and starts with an empty track" {
  tab = open_page()
  record_take(tab, [1203])
  hushes = Speaker.hush.calls.size
  tab.press("r")
  expect Speaker.hush.calls.size > hushes and tab.is_focused("Clop")
  wait(36s)
  expect playbacks() == [[1203], []]
}

test "a slip onto R doesn't spoil a take, and Escape cuts it" {
  tab = open_page()
  tab.click("Record The Stranger")
  wait(5s)
  tab.press("r")
  expect tab.is_visible("Recording")
  tab.press("escape")
  wait(40s)
  expect tab.is_visible("First, rehearse") and playbacks().is_empty()
}

test "a slip onto R doesn't lose a take whose player is still clopping as the film ends" {
  tab = open_page()
  tab.click("Record The Stranger")

  // The film is 31,760 ms long.
  drum(tab, [3000 + 31_400, 300, 300], 1)
  wait(300ms)
  tab.press("r")
  wait(3s)
  expect tab.is_visible("Your take of The Stranger") and playbacks() == [[31_400, 31_700]]
}

test "the shells stay for as long as they're played, and the screening follows from its start" {
  (gap, key) = each((130, "space"), (450, "j"), (1000, "enter"), (1900, "f"))
  tab = open_page()
  tab.click("Record The Stranger")
  wait(Duration.from_ms(33_000 - gap))

  // These go from 30,000 ms into the film until well after its end, at 31,760.
  presses = List.filled_by(8000 / gap, i => 30_000 + gap * i)
  for _ in presses {
    wait(Duration.from_ms(gap))
    expect tab.is_visible("Clop")
    tab.press(key)
  }

  wait(2500ms)
  expect Speaker.clop.calls.size == presses.size
  expect playbacks() == [presses.filter(time => time <= 31_760)]
  expect text_of(tab, "#timecode") == "0:00 / 0:31" and tab.is_visible("Pause")
}

test "the strip hides the footfalls behind the barn until the horse is out again" {
  tab = open_page()
  tab.click("Record The Stranger")

  // The horse is hidden from 15.0 s to 17.4 s, for 8 of the 28 footfalls within the strip's reach.
  wait(19_250ms)
  expect text_of(tab, "#on-film") == "Trot behind the barn"
  expect tab.count(css(".horseshoe")) == 20 and tab.is_visible("Keep going!")
  wait(1250ms)
  expect tab.count(css(".horseshoe")) == 29 and tab.is_visible("the barn")
}

test "hiding the tab drops a take, and pauses a screening" {
  tab = open_page()
  tab.click("Record The Stranger")
  wait(5s)
  tab.hide()
  wait(1m)
  tab.show()
  expect tab.is_visible("Cut! You left the stage, so that take was dropped.")

  record_take(tab, [1203])
  tab.hide()
  wait(1m)
  tab.show()
  expect tab.is_visible("Play") and text_of(tab, "#timecode") == "0:00 / 0:31"
}

test "hiding the tab at The End keeps the take" {
  tab = open_page()
  tab.click("Record The Stranger")
  drum(tab, [3000 + 1200], 1)
  wait(30s)
  expect tab.is_visible("The End") and tab.is_visible("Recording")
  tab.hide()
  tab.show()
  expect text_of(tab, "#totals") == "1 of 90 footfalls"
}

test "hiding the tab drops a take only while the horse is still going" {
  // This is when each scene's last stride is over. Its film goes on for two seconds more.
  (scene, stopped): (Scene, Int) = each((:stranger, 29_760), (:gulch, 35_560), (:express, 30_900))
  later = each(-500, 0, 1500, 2500)
  tab = open_page()
  tab.click("Record {scene.title}")
  drum(tab, [3000 + 1200], 1)

  // A clop at the last moment, and another before it, keep the screening from beginning.
  drum(tab, [stopped + later - 1000 - 1200, 1000], 1)
  tab.hide()
  wait(1m)
  tab.show()
  expect tab.is_visible("Your take of {scene.title}") == (later >= 0)
  expect Speaker.play.calls.is_empty()
  if later >= 0 {
    tab.click("Play")
    expect playbacks().first()?.first() == 1200
    tab.click("Rehearse")
  }

  expect tab.count(css(".best")) == if later >= 0 { 1 } else { 0 }
}

test "the notice of a dropped take is gone by the next take, and doesn't come back" {
  notice = "Cut! You left the stage, so that take was dropped."
  tab = open_page()
  tab.click("Record The Stranger")
  tab.hide()
  tab.show()
  expect tab.is_visible(notice)
  tab.click("Record The Stranger")
  wait(4s)
  expect not tab.is_visible(notice)
  wait(32s)
  expect tab.is_visible("Your take of The Stranger") and not tab.is_visible(notice)
}

test "no notice is up during a take, where it could lie over the shells" {
  cause = each("dropped take", "copied link", "damaged link", "full storage")
  tab = open_page(if cause == "damaged link" { "/?scene=sequel" } else { "/" })
  notice = match cause {
    "dropped take" => {
      tab.click("Record The Stranger")
      tab.hide()
      tab.show()
      "that take was dropped"
    }
    "copied link" => {
      record_take(tab, [])
      tab.click("Copy link")
      tab.press("escape")
      "The link is copied"
    }
    "full storage" => {
      tab.set_storage_full(true)
      drum(tab, [300], 5)
      "couldn't be saved"
    }
    else => "That link is damaged"
  }

  expect tab.screen().contains(notice)
  tab.click("Record The Stranger")
  wait(3500ms)
  expect tab.is_visible("Recording") and not tab.screen().contains(notice)
}

test "the notice of a dropped take offers its scene again" {
  tab = open_page()
  tab.click("Record Dry Gulch")
  tab.hide()
  tab.show()
  tab.click("Retake")
  expect text_of(tab, ".title-card strong") == "Dry Gulch" and tab.is_focused("Clop")
}

test "a clop in the countdown moves a shell, though the listener doesn't hear it" {
  tab = open_page()
  tab.click("Record The Stranger")
  tab.press("j")
  expect tab.count(css(".struck")) == 1 and text_of(tab, "#imagined") == "Nothing yet"
}

test "the picture waits for the sound's lead, so that the two start together" {
  tab = open_page("/?scene=stranger&taps=1200")
  tab.set_frame_rate(100)
  tab.click("Play")
  wait(1240ms)
  expect text_of(tab, "#imagined") == "Nothing yet"
  wait(40ms)
  expect text_of(tab, "#imagined") == "Something with hooves"
}

test "the film is screened even if the sound won't wake" {
  tab = open_page("/?scene=stranger&taps=1200")
  Speaker.wake.answer_next(each(:timed_out, :silent))
  tab.click("Play")
  wait(3500ms)
  expect text_of(tab, "#imagined") == "A horse, standing still"
}
