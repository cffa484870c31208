// Hiding the tab in a take or its screening. punching.tests has it for a punch-in.
import test_tabs { css, wait }
import ./film/scenes { Scene }
import ./helpers { SilentSpeaker, drum, open_page, playbacks, record_take, text_of }
import ./sound/speaker { Speaker }

with test_tabs, Speaker = SilentSpeaker {}

test "hiding the tab drops a take, and pauses a screening" {
  tab = open_page()
  tab.click("Record The Stranger")
  wait(5s)
  tab.hide()
  wait(1m)
  tab.show()
  expect tab.is_visible("Cut! You left the stage, so that take was dropped.")

  record_take(tab, [1203])
  tab.hide()
  wait(1m)
  tab.show()
  expect tab.is_visible("Play") and text_of(tab, "#timecode") == "0:00 / 0:31"
}

test "hiding the tab at The End keeps the take" {
  tab = open_page()
  tab.click("Record The Stranger")
  drum(tab, [3000 + 1200], 1)
  wait(30s)
  expect tab.is_visible("The End") and tab.is_visible("Recording")
  tab.hide()
  tab.show()
  expect text_of(tab, "#totals") == "1 of 90 footfalls"
}

test "hiding the tab drops a take only while the horse is still going" {
  // This is when each scene's last stride is over. Its film goes on for two seconds more.
  (scene, stopped): (Scene, Int) = each((:stranger, 29_760), (:gulch, 35_560), (:express, 30_900))
  later = each(-500, 0, 1500, 2500)
  tab = open_page()
  tab.click("Record {scene.title}")
  drum(tab, [3000 + 1200], 1)

  // A clop at the last moment, and another before it, keep the screening from beginning.
  drum(tab, [stopped + later - 1000 - 1200, 1000], 1)
  tab.hide()
  wait(1m)
  tab.show()
  expect tab.is_visible("Your take of {scene.title}") == (later >= 0)
  expect Speaker.play.calls.is_empty()
  if later >= 0 {
    tab.click("Play")
    expect playbacks().first()?.first() == 1200
    tab.click("Rehearse")
  }

  expect tab.count(css(".best")) == if later >= 0 { 1 } else { 0 }
}
