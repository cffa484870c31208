// Playing a take back.
import test_tabs { wait }
import ./helpers { SilentSpeaker, open_page, playbacks, record_take, text_of }
import ./sound/speaker { Speaker }

with test_tabs, Speaker = SilentSpeaker {}

test "the screening shows each creature when its taps sound, and stops at the end" {
  tab = open_page()
  record_take(tab, [5000, 5300, 5600, 5900, 6200])
  wait(4500ms)
  expect text_of(tab, "#imagined") == "Nothing yet"
  wait(2200ms)
  expect text_of(tab, "#imagined") == "A trotting horse" and text_of(tab, "#on-film") == "Walk"
  wait(30s)
  expect text_of(tab, "#timecode") == "0:31 / 0:31" and tab.is_visible("The End")
  tab.click("Play")
  expect text_of(tab, "#timecode") == "0:00 / 0:31" and playbacks().size == 2
}

test "pausing silences the track, and playing from the middle keeps its timing" {
  tab = open_page()
  record_take(tab, [1203, 9001, 9037, 20_000])
  hushes = Speaker.hush.calls.size
  tab.press("p")
  expect Speaker.hush.calls.size == hushes + 1
  tab.type("Position in the film", "9000")
  wait(5s)
  expect text_of(tab, "#timecode") == "0:09 / 0:31"
  tab.click("Play")
  expect playbacks().last() == [1, 37, 11_000]
}

test "holding P down pauses just once" {
  tab = open_page()
  record_take(tab, [1203])
  tab.key_down("p")
  tab.key_repeat("p")
  tab.key_up("p")
  expect tab.is_visible("Play") and playbacks().size == 1
}

test "keys pressed during a screening make no sound, and don't change the take" {
  tab = open_page()
  record_take(tab, [1203])
  for key in ["f", "j", "space", "enter"] { tab.press(key) }
  wait(1s)
  tab.type("Position in the film", "0")
  tab.click("Play")
  expect Speaker.clop.calls.size == 1 and playbacks() == [[1203], [1203]]
}

test "the picture waits for the sound's lead, so that the two start together" {
  tab = open_page("/?scene=stranger&taps=1200")
  tab.set_frame_rate(100)
  tab.click("Play")
  wait(1240ms)
  expect text_of(tab, "#imagined") == "Nothing yet"
  wait(40ms)
  expect text_of(tab, "#imagined") == "Something with hooves"
}

test "the film is screened even if the sound won't wake" {
  tab = open_page("/?scene=stranger&taps=1200")
  Speaker.wake.answer_next(each(:timed_out, :silent))
  tab.click("Play")
  wait(3500ms)
  expect text_of(tab, "#imagined") == "A horse, standing still"
}
