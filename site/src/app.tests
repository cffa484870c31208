import test_tabs { css, open_tab, wait }
import ./helpers { SilentSpeaker }

with test_tabs, Speaker = SilentSpeaker {}

test "the film's horse lands one hoof at a walk, and two together at a trot" {
  tab = open_tab("/")
  expect tab.count(css(".star .leg")) == 4
  wait(1300ms)
  expect tab.count(css(".star .impact")) == 1
  tab.click("Trot")
  expect tab.count(css(".star .impact")) == 2
}

test "each press is one clop, by key, mouse or finger" {
  tab = open_tab("/")
  for key in ["f", "j", "shift+f", "space", "enter"] { tab.press(key) }
  tab.click("Clop")
  tab.tap("Clop")
  expect Speaker.clop.calls.map(call => call.args.tap) == [0, 1, 2, 3, 4, 5, 6]
}

test "a held key is one clop, and a browser's shortcut or a right click is none" {
  tab = open_tab("/")
  tab.key_down("f")
  tab.key_repeat("f")
  tab.key_up("f")
  tab.press("ctrl+f")
  tab.right_click("Clop")
  expect Speaker.clop.calls.size == 1
}

test "two fingers that are down together make two clops" {
  tab = open_tab("/")
  tab.finger_down("Clop", 20.0, 20.0, finger: 1)
  tab.finger_down("Clop", 60.0, 20.0, finger: 2)
  expect Speaker.clop.calls.size == 2
}
