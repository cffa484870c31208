// The director's verdict and notes.
import test_tabs { css, wait }
import ./film/scenes { Scene }
import ./helpers { SilentSpeaker, cued, open_kept, open_link, open_page, record_take, text_of }
import ./listener/helpers as rhythms { tapped }
import ./sound/speaker { Speaker }

with test_tabs, Speaker = SilentSpeaker {}

// This is 60 ms late for the walk, silent behind scenery, and has a stray at the very end.
fn flawed_take() -> List<Int> {
  seen = Scene.stranger.reel().footfalls.filter(footfall => not footfall.is_hidden)
  seen.map(footfall => footfall.at + (if footfall.gait == :walk { 60 } else { 0 })) + [31_000]
}

test "the verdict and the notes give a take's figures" {
  tab = open_page()
  record_take(tab, flawed_take())

  // That's 20 hits of 180 points and 59 of 240, out of 91 times 240. The drift is 1200 ms over 79.
  expect text_of(tab, "#score") == "81%" and text_of(tab, "#verdict") == "That's a horse."
  expect text_of(tab, "#totals") == "79 of 90 footfalls, 1 stray clop, 15 ms late"
  expect tab.texts(css(".facts")) == [
    "0:01 · Walk · 20 of 20 footfalls, 60 ms late",
    "0:10 · Trot · 16 of 16 footfalls",
    "0:15 · Trot behind the barn · 0 of 8 footfalls",
    "0:17 · Trot · 10 of 10 footfalls",
    "0:20 · Canter · 21 of 21 footfalls",
    "0:25 · Canter behind the rock · 0 of 3 footfalls",
    "0:26 · Canter · 12 of 12 footfalls, 1 stray clop",
  ]
  expect tab.texts(css(".words"))[..3] == [
    "You're dragging. The horse gets there before his feet.",
    "Crisp! I can smell the saddle soap.",
    "A horse behind the barn still has feet.",
  ]
}

test "choosing a note plays its passage, with the note over the film" {
  tab = open_page()
  record_take(tab, flawed_take())
  tab.click(css(".note", showing: "the barn still has feet"))
  expect text_of(tab, "#timecode") == "0:14 / 0:31"
  expect cued(0)[..4] == [100, 400, 700, 3400]
  wait(1500ms)
  expect text_of(tab, ".comment") == "A horse behind the barn still has feet."
  expect text_of(tab, ".current .words") == "A horse behind the barn still has feet."
}

test "a take with no clops is screened too, and leads on to the next scene" {
  tab = open_page()
  record_take(tab, [])
  expect text_of(tab, "#score") == "0%" and text_of(tab, "#totals") == "0 of 90 footfalls"
  expect text_of(tab, "#verdict") == "Did we lose the coconuts?"
  tab.click("Next scene")
  expect text_of(tab, ".title-card strong") == "Dry Gulch"
}

test "a halt with clops in it is scolded, and a silent one is praised" {
  tab = open_link((Scene.gulch.reel().footfall_times() + [6500, 7000]).sorted(), scene: :gulch)
  (words, facts) = (tab.texts(css(".words")), tab.texts(css(".facts")))
  expect text_of(tab, "#score") == "97%"
  expect words[1] == "The horse is standing still. So who was that?"
  expect facts[1] == "0:06 · Halt · 2 stray clops"
  expect words[5] == "Beautiful silence. I could hear the sagebrush."
  expect facts[5] == "0:24 · Halt · not a clop"
}

test "each of four perfect canters in the open is praised in other words" {
  tab = open_link(Scene.express.reel().footfall_times(), scene: :express)
  words = tab.texts(css(".words"))
  expect [0, 2, 4, 6].map(canter => words[canter]) == [
    "Magnificent. My hat blew off.",
    "Just like that. Don't change a thing.",
    "I believe every hoof.",
    "Give this person a raise.",
  ]
}

test "the director complains of the creature that the listener heard" {
  (gaps, complaint): (List<Int>, Text) = match each(0..4) {
    0 => ([1000], "That horse is forty feet tall. Wrong picture.")
    1 => ([180, 700], "I hear two legs. Where's the rest of him?")
    2 => ([420, 420, 200], "I count three legs. The script says four.")
    else => ([200], "Too many legs. Who's going to shoe all those?")
  }

  taps = tapped(gaps, 50).map(time => 1200 + time).filter(tap => tap < 10_000)
  expect open_link(taps).texts(css(".words"))[0] == complaint
}

test "the last scene has no next one" {
  tab = open_kept([1200], scene: :express)
  expect tab.is_visible("Your take of The Night Express") and not tab.is_visible("Next scene")
}
