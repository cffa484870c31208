// Screening other people's takes.
import test_tabs { css, wait }
import ./film/scenes { Scene }
import ./helpers { SilentSpeaker, open_page, playbacks, record_take, text_of }
import ./review/link { Take }
import ./sound/speaker { Speaker }
import ./track { Track }

with test_tabs, Speaker = SilentSpeaker {}

test "a copied link plays the same take, with the same timing and the same notes" {
  tab = open_page()
  record_take(tab, [1203, 1237, 9001])
  tab.click("Copy link")
  (_, query) = (tab.copied() else "").cut('?')
  expect query == "taps=1203-1237-9001&scene=stranger"

  friend = open_page("/?{query else ""}")
  wait(2s)
  expect friend.is_visible("A friend's take of The Stranger") and friend.is_focused("Play")
  expect text_of(friend, "#timecode") == "0:00 / 0:31"
  expect friend.texts(css(".note")) == tab.texts(css(".note"))
  friend.click("Play")
  expect Speaker.play.calls.size == 2
  expect playbacks()[1] == [1203, 1237, 9001]
}

test "a link names the scene that was recorded" {
  tab = open_page()
  tab.click("Record Dry Gulch")
  wait(4500ms)
  tab.press("f")
  wait(37s)
  tab.click("Copy link")
  expect tab.copied()?.ends_with("/?taps=1500&scene=gulch") == true
}

test "the same taps give the same creature, whichever scene they're played over" {
  tab = open_page("/?scene={each("stranger", "gulch", "express")}&taps=2000-2200-2400-2600-2800")
  tab.type("Position in the film", "2800")
  expect text_of(tab, "#imagined") == "A horse with 6 legs"
    and tab.count(css(".screen .creature .leg")) == 6
}

test "a friend's take leads on to recording the same scene" {
  tab = open_page("/?scene=express&taps=1200")
  tab.click("Record your own")
  expect text_of(tab, ".title-card strong") == "The Night Express"
  wait(40s)
  expect tab.is_visible("Your take of The Night Express") and text_of(tab, "#score") == "0%"
  expect tab.address() == "/"
}

test "a damaged link says so, and opens the rehearsal" {
  tab = open_page(
    each(
      "/?scene=gulch&taps=1200-15",
      "/?scene=gulch",
      "/?scene=sequel&taps=5",
      "/?taps=%2B1200&scene=stranger",
      "/?taps=1200&scene=Stranger",
    )
  )
  expect tab.is_visible("That link is damaged, so its take can't be shown.")
  expect tab.is_visible("First, rehearse")
}

test "a link that has lost its last tap isn't screened as a worse take" {
  tab = open_page()
  record_take(tab, [1200, 1650, 2100])
  tab.click("Copy link")
  (kept, _) = (tab.copied() else "").cut_text("-2100")
  (_, query) = kept.cut('?')

  friend = open_page("/?{query else ""}")
  expect not friend.is_visible("A friend's take of The Stranger")
  expect friend.is_visible("That link is damaged, so its take can't be shown.")
}

test "wherever a link is cut, only the whole of it is screened" {
  set_time_limit(120s)
  scene = Scene.all[each(0..Scene.all.size)]
  takes: List<List<Int>> = [[5, 1650, 21_000], [1200], []]
  query = Take { scene, track: Track(takes[Int(scene) % takes.size]) }.query()
  tab = open_page()
  for kept in 0..=query.size {
    tab.visit("/{query.first_bytes(kept)}")
    expect tab.is_visible("A friend's take of {scene.title}") == (kept == query.size)
  }
}

test "the professional hits every footfall" {
  tab = open_page()
  tab.click("Watch a professional")
  expect text_of(tab, "#score") == "100%" and text_of(tab, "#totals") == "90 of 90 footfalls"
  expect Speaker.play.calls[0].args.cues.size == 90
}

test "a link may have leading zeros, and other things in its query" {
  expect text_of(open_page("/?scene=stranger&taps=01200&from=mail"), "#totals")
    == "1 of 90 footfalls"
  tab = open_page("/?from=mail")
  expect tab.is_visible("First, rehearse") and tab.count(css(".toast")) == 0
}

test "the README's link scores 3%, and gives a limping horse" {
  tab = open_page("/?taps=1200-1700-2000-2500-2800-3300-3600&scene=stranger")
  expect text_of(tab, "#score") == "3%"
  expect text_of(tab, "#totals") == "4 of 90 footfalls, 3 stray clops, 25 ms early"
  tab.click("Play")
  wait(4s)
  expect text_of(tab, "#imagined") == "A limping horse"
}
