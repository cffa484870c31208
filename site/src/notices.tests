// When notices are shown.
import test_tabs { wait }
import ./helpers { SilentSpeaker, drum, open_kept, open_page, record_take, text_of }
import ./sound/speaker { Speaker }

with test_tabs, Speaker = SilentSpeaker {}

test "the notice of a dropped take offers its scene again" {
  tab = open_page()
  tab.click("Record Dry Gulch")
  tab.hide()
  tab.show()
  tab.click("Retake")
  expect text_of(tab, ".title-card strong") == "Dry Gulch" and tab.is_focused("Clop")
}

test "the notice of a dropped take is gone by the next take, and doesn't come back" {
  notice = "Cut! You left the stage, so that take was dropped."
  tab = open_page()
  tab.click("Record The Stranger")
  tab.hide()
  tab.show()
  expect tab.is_visible(notice)
  tab.click("Record The Stranger")
  wait(4s)
  expect not tab.is_visible(notice)
  wait(32s)
  expect tab.is_visible("Your take of The Stranger") and not tab.is_visible(notice)
}

test "the notice of a dropped take outlasts the professional's screening, and no other" {
  notice = "Cut! You left the stage, so that take was dropped."
  screening = each("Watch a professional", "Last take")
  tab = open_kept([1200])
  tab.press("r")
  tab.hide()
  tab.show()
  tab.click(screening)
  expect tab.is_visible(notice) == (screening == "Watch a professional")
  tab.press("escape")
  expect not tab.is_visible(notice)
}

test "no notice is up during a take, where it could lie over the shells" {
  cause = each("dropped take", "copied link", "damaged link", "full storage")
  tab = open_page(if cause == "damaged link" { "/?scene=sequel" } else { "/" })
  notice = match cause {
    "dropped take" => {
      tab.click("Record The Stranger")
      tab.hide()
      tab.show()
      "that take was dropped"
    }
    "copied link" => {
      record_take(tab, [])
      tab.click("Copy link")
      tab.press("escape")
      "The link is copied"
    }
    "full storage" => {
      tab.set_storage_full(true)
      drum(tab, [300], 5)
      "couldn't be saved"
    }
    else => "That link is damaged"
  }

  expect tab.screen().contains(notice)
  tab.click("Record The Stranger")
  wait(3500ms)
  expect tab.is_visible("Recording") and not tab.screen().contains(notice)
}
