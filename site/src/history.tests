// Back and Forward.
import test_tabs { css, wait }
import ./helpers { SilentSpeaker, open_page, text_of, walk }
import ./sound/speaker { Speaker }

with test_tabs, Speaker = SilentSpeaker {}

const link = "/?taps={walk.map(tap => "{tap}").join("-")}&scene=stranger"

test "Back from a rehearsal to a friend's link shows their take again" {
  tab = open_page(link)
  tab.click(css(".finds"))
  tab.click("Rehearse")
  tab.back()
  wait(2s)
  expect tab.address() == link and tab.is_visible("A friend's take of The Stranger")
  expect text_of(tab, "#score") == "22%" and text_of(tab, "#timecode") == "0:00 / 0:31"
  expect tab.is_focused("Play") and Speaker.play.calls.is_empty()
}
