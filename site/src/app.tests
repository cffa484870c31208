import test_tabs { css, open_tab, wait }

with test_tabs

test "the film's horse lands one hoof at a walk, and two together at a trot" {
  tab = open_tab("/")
  expect tab.count(css(".star .leg")) == 4
  wait(1300ms)
  expect tab.count(css(".star .impact")) == 1
  tab.click("Trot")
  expect tab.count(css(".star .impact")) == 2
}
