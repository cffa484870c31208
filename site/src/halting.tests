// After a halt, the listener starts afresh.
import test_tabs { BrowserTab, css, wait }
import ./film/scenes { Scene }
import ./helpers { SilentSpeaker, begin_take, captions_of, drum, linked_taps, open_kept, open_link }
import ./helpers { open_page, punch_in, record_take, text_of }
import ./sound/speaker { Speaker }

with test_tabs, Speaker = SilentSpeaker {}

// Dry Gulch has a trot from 1200 to 5700, a walk from 8000 to 23,750, and a canter from 26,200.
const gulch = Scene.gulch.reel().footfall_times()
const trot = gulch[..16].list()

// 1200, 1400, 1800, 2000 and so on, to 5600.
const limp = List.filled_by(16, i => 1200 + i / 2 * 600 + i % 2 * 200)

const unsure = "Something with hooves"

fn caption(tab: BrowserTab) -> Text { text_of(tab, "#imagined") }

fn legs(tab: BrowserTab) -> Int { tab.count(css(".screen .creature .leg")) }

// The slider moves in steps of 20 ms, so this drags it to the first one at or after `time`.
fn caption_at(tab: BrowserTab, time: Int) -> Text {
  tab.type("Position in the film", "{time.ceil_div(20) * 20}")
  caption(tab)
}

test "a perfect Dry Gulch begins again on one leg after each halt" {
  tab = open_page()
  record_take(tab, gulch, scene: :gulch)
  expect text_of(tab, "#score") == "100%" and linked_taps(tab) == gulch
  expect caption_at(tab, 7000) == "A horse, standing still"
  expect caption_at(tab, 7980) == "A horse, standing still" and legs(tab) == 4
  for i, clop in [8000, 8450, 8900, 9350] {
    expect caption_at(tab, clop) == unsure and legs(tab) == i + 1
  }

  expect caption_at(tab, 9800) == "A walking horse"
  for clop in [26_200, 26_390, 26_580, 26_980, 27_170, 27_360] {
    expect caption_at(tab, clop) == unsure
  }

  expect caption_at(tab, 27_760) == "A cantering horse"
  expect caption_at(tab, 5700) == "A trotting horse"
}

test "the director doesn't blame the walk for a limp in the trot" {
  tab = open_page()
  record_take(tab, limp + List.filled_by(8, i => 8000 + 450 * i), scene: :gulch)
  expect text_of(tab, "#score") == "23%"
  notes = tab.texts(css(".note"))
  expect notes[0].contains("He's limping. Somebody fetch the vet.")
  expect notes[2].contains("He seems to be tiptoeing. Every hoof, please.")
}

test "in a link, a second horse stands through the halt, and is gone at the next clop" {
  tab = open_link((gulch + trot.map(tap => tap + 50)).sorted(), scene: :gulch)
  expect caption_at(tab, 7000) == "Two horses, standing still"
  expect caption_at(tab, 8000) == unsure and tab.count(css(".screen .creature .horse")) == 1
  expect caption_at(tab, 9800) == "A walking horse"
  expect text_of(tab, "#score") == "84%"
}

test "a limp has to be heard all over again, and stays in the menagerie meanwhile" {
  tab = open_page()
  begin_take(tab, limp, scene: :gulch)
  expect captions_of(tab, 5600, limp[..6].map(tap => tap + 6800)) == List<Text>.filled(6, unsure)
  expect tab.texts(css(".found h3")) == ["A limping horse"]
  expect captions_of(tab, 9400, limp[6..].map(tap => tap + 6800))
    == List<Text>.filled(10, "A limping horse")
}

test "a horse fresh from the saloon is found by the eleventh clop after a halt" {
  tab = open_page()
  begin_take(tab, trot, scene: :gulch)
  staggering = [8000, 8700, 8950, 9500, 10_400, 10_650, 11_300, 11_550, 12_400, 12_950]
  expect captions_of(tab, 5700, staggering) == List<Text>.filled(10, unsure)
  expect tab.texts(css(".found h3")) == ["A trotting horse"]
  expect captions_of(tab, 12_950, [13_150]) == ["A horse fresh from the saloon"]
  expect tab.texts(css(".found h3")) == ["A trotting horse", "A horse fresh from the saloon"]
}

test "a kept take starts afresh when it's slipped, and so does a punch-in" {
  tab = open_kept(gulch, scene: :gulch)
  for _ in 0..10 { tab.click("Later") }
  expect text_of(tab, "#score") == "58%"
  expect caption_at(tab, 8080) == "A horse, standing still"
  expect caption_at(tab, 8100) == unsure and caption_at(tab, 9900) == "A walking horse"

  for _ in 0..10 { tab.click("Undo") }
  punch_in(tab, "Walk at 0:08", 5000, [], until: 5700)
  expect caption(tab) == "A trotting horse"
  expect captions_of(tab, 5700, [8000, 8450, 8900, 9350, 9800])
    == [unsure, unsure, unsure, unsure, "A walking horse"]
}

test "with no halt between two gaits, the listener holds on to the old animal" {
  tab = open_page()
  tab.click("Watch a professional")
  for clop in 10_200..=11_400 by 300 { expect caption_at(tab, clop) == "A walking horse" }
  expect caption_at(tab, 11_700) == "A trotting horse"
}

test "the listener goes by the silence, and not by the halt on film" {
  clopped_through = open_link((gulch + [7000]).sorted(), scene: :gulch)
  expect caption_at(clopped_through, 8000) == "A trotting horse"

  // The walk behind the saloon is from 13,400 to 18,800.
  gone_quiet = open_link(gulch.filter(tap => not (13_400 <= tap < 18_800)), scene: :gulch)
  expect caption_at(gone_quiet, 18_800) == unsure and legs(gone_quiet) == 1
}

test "a rehearsal starts afresh too, even if its film loops during the halt" {
  tab = open_page()

  // The walk's film is 122 s long.
  wait(each(0s, 119s))
  drum(tab, [300], 6)
  expect caption(tab) == "A trotting horse"
  drum(tab, [2300], 1)
  expect caption(tab) == unsure and legs(tab) == 1
}

fn steady(gap: Int, from: Int, until: Int) -> List<Int> {
  List.filled_by((until - from) / gap + 1, i => from + gap * i)
}

test "a second horse that stops while the first goes on has to be heard all over again" {
  first = steady(300, 1200, 3300) + steady(200, 3600, 7400)
  second = steady(300, 1260, 3360) + steady(200, 6460, 7460)
  tab = open_link((first + second).sorted())
  expect caption_at(tab, 6860) == "A horse with 6 legs"
  expect caption_at(tab, 7060) == "Two horses" and tab.count(css(".screen .gray .leg")) == 4
  expect caption_at(tab, 7260) == "Two horses" and tab.count(css(".screen .gray .leg")) == 6
}
