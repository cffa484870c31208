import test_tabs { css, open_tab, wait }
import ./helpers { SilentSpeaker, drum, open_page, text_of }

with test_tabs, Speaker = SilentSpeaker {}

test "the film's horse lands one hoof at a walk, and two together at a trot" {
  tab = open_tab("/")
  expect tab.count(css(".star .leg")) == 4
  wait(1300ms)
  expect tab.count(css(".star .impact")) == 1
  tab.click("Trot")
  expect tab.count(css(".star .impact")) == 2
}

test "each press is one clop, by key, mouse or finger" {
  tab = open_tab("/")
  for key in ["f", "j", "shift+f", "space", "enter"] { tab.press(key) }
  tab.click("Clop")
  tab.tap("Clop")
  expect Speaker.clop.calls.map(call => call.args.tap) == [0, 1, 2, 3, 4, 5, 6]
}

test "a held key is one clop, and a browser's shortcut or a right click is none" {
  tab = open_tab("/")
  tab.key_down("f")
  tab.key_repeat("f")
  tab.key_up("f")
  for key in ["ctrl+f", "meta+f", "alt+f"] { tab.press(key) }
  tab.right_click("Clop")
  expect Speaker.clop.calls.size == 1
}

test "the sound is woken again when a finger lifts, which is when a phone first allows it" {
  tab = open_tab("/")
  tab.hover("Clop")
  tab.pointer_down()
  wakes = Speaker.wake.calls.size
  tab.pointer_up()
  expect Speaker.wake.calls.size == wakes + 1 and Speaker.clop.calls.size == 1
}

test "two fingers that are down together make two clops" {
  tab = open_tab("/")
  tab.finger_down("Clop", 20.0, 20.0, finger: 1)
  tab.finger_down("Clop", 60.0, 20.0, finger: 2)
  expect Speaker.clop.calls.size == 2
}

test "the listener imagines what's tapped, whatever the film shows" {
  tab = open_tab("/")
  tab.set_frame_rate(10)
  tab.click(each("Walk", "Trot", "Canter"))
  expect text_of(tab, "#imagined") == "Nothing yet" and tab.count(css(".screen .creature")) == 0

  drum(tab, [500, 300], 4)
  expect text_of(tab, "#imagined") == "A limping horse"
  expect tab.count(css(".screen .creature .leg")) == 4 and tab.count(css(".screen .bandage")) == 1

  drum(tab, [150], 7)
  expect text_of(tab, "#imagined") == "A horse with 8 legs"
  expect tab.count(css(".screen .creature .leg")) == 8 and tab.count(css(".screen .bandage")) == 0

  drum(tab, [390, 60], 5)
  expect text_of(tab, "#imagined") == "Two horses"
    and tab.count(css(".screen .creature .horse")) == 2

  wait(2s)
  expect text_of(tab, "#imagined") == "Two horses, standing still"
}

test "the listener carries on when the rehearsal's film loops" {
  tab = open_tab("/")
  tab.set_frame_rate(4)
  wait(119s)
  drum(tab, [300], 9)
  expect text_of(tab, "#on-film") == "Halt" and text_of(tab, "#imagined") == "A trotting horse"
  drum(tab, [300], 7)
  expect text_of(tab, "#on-film") == "Walk" and text_of(tab, "#imagined") == "A trotting horse"
}

test "the gap between two clops is kept when the rehearsal's film loops between them" {
  tab = open_page()

  // The walk's film is 122 s long, and the strip has a unit for each 5 ms.
  drum(tab, [121_700], 1)
  wait(1500ms)
  tab.press("f")
  expect tab.count(css(".stray")) + tab.count(css(".tap")) == 2
  boxes = tab.bounding_boxes(css(".stray, .tap"))
  centers = boxes.map(box => box.x + box.width / 2.0)
  expect (centers[1] - centers[0]).is_near(300.0, 1.0)
}

test "the strip marks a hit, a miss and a second tap at the same footfall" {
  tab = open_tab("/")

  // The walk's footfalls are at 1200, 1650 and 2100.
  drum(tab, [1200, 60, 840], 1)
  wait(200ms)
  expect [".hit", ".missed", ".tap", ".stray"].map(mark => tab.count(css(mark))) == [2, 1, 2, 1]
}

test "the film, the daydream and the shells are all in sight during a take, even on a phone" {
  (width, height) = each((390, 660), (1280, 720), (844, 390))
  tab = open_page()
  tab.resize(width, height)
  tab.click("Record The Night Express")
  shells = tab.bounding_box("Clop")
  expect tab.bounding_box(css("#screens")).y >= -1.0
    and shells.y + shells.height <= F64(height) + 1.0
  expect not tab.overflows_horizontally(css("html"))
}
