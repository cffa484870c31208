// The menagerie and the best scores.
import test_tabs { css, wait }
import ./helpers { SilentSpeaker, drum, open_page, record_take, text_of }
import ./sound/speaker { Speaker }

with test_tabs, Speaker = SilentSpeaker {}

test "a creature joins the menagerie once, and is still there after a reload" {
  tab = open_page()
  drum(tab, [1000], 4)
  expect text_of(tab, ".finds") == "0 of 12 found"
  drum(tab, [1000], 3)
  drum(tab, [100], 8)
  tab.reload()
  expect text_of(tab, ".finds") == "2 of 12 found"
  expect tab.texts(css(".found h3")) == ["A horsipede", "An enormous horse"]
  expect tab.count(css("h3", text: "Not found yet")) == 10
}

test "two tabs add to the same menagerie" {
  (first, second) = (open_page(), open_page())
  for _ in 0..5 {
    wait(300ms)
    first.press("f")
    second.press("f")
    wait(300ms)
    first.press("f")
  }

  expect first.texts(css(".found h3")) == ["A walking horse", "A trotting horse"]
  expect second.texts(css(".found h3")) == ["A walking horse", "A trotting horse"]
}

test "a worse take doesn't replace the best score" {
  tab = open_page()

  // Nine of the 90 footfalls, dead on.
  record_take(tab, List.filled_by(9, i => 1200 + 450 * i))
  tab.click("Retake")
  wait(36s)
  expect text_of(tab, "#score") == "0%"
  tab.click("Rehearse")
  expect tab.texts(css(".scene")) == ["The Stranger Best 10%", "Dry Gulch", "The Night Express"]
}

test "each scene keeps its own best score, which a better take replaces" {
  tab = open_page()
  record_take(tab, [])
  tab.click("Rehearse")
  tab.click("Record The Night Express")

  // Three of the 105 footfalls, dead on.
  drum(tab, [4200, 190, 190], 1)
  wait(33s)
  tab.click("Rehearse")
  record_take(tab, [1200])
  tab.click("Rehearse")
  tab.reload()
  expect tab.texts(css(".scene"))
    == ["The Stranger Best 1%", "Dry Gulch", "The Night Express Best 2%"]
}

test "a save that fails during a take is reported once the take is over" {
  notice = "Your finds, scores and takes couldn't be saved on this device."
  tab = open_page()
  tab.set_storage_full(true)
  tab.click("Record The Stranger")
  wait(3s)
  drum(tab, [300], 5)
  expect text_of(tab, ".finds") == "1 of 12 found" and not tab.is_visible(notice)
  wait(31s)
  expect tab.is_visible("Your take of The Stranger") and tab.is_visible(notice)
}

test "watching someone else's take earns nothing" {
  tab = open_page()
  tab.click("Watch a professional")
  wait(35s)
  tab.click("Rehearse")
  expect text_of(tab, ".finds") == "0 of 12 found" and tab.count(css(".best")) == 0
}

test "the first scene that has no best score is highlighted" {
  (best_scores, highlighted) = each(
    ("", "The Stranger"),
    (`"stranger":0`, "Dry Gulch"),
    (`"gulch":50`, "The Stranger"),
    (`"stranger":0,"gulch":50,"express":100`, ""),
  )
  tab = open_page()
  tab.store(:local, "progress", "\{\"best_scores\":\{{best_scores}}}")
  tab.reload()
  expect text_of(tab, ".scene.primary") == highlighted
}
