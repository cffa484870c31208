// Back and Forward.
import test_tabs { css, wait }
import ./helpers { SilentSpeaker, link_to, open_page, text_of, walk }
import ./sound/speaker { Speaker }

with test_tabs, Speaker = SilentSpeaker {}

const link = link_to(walk)

test "Back from a rehearsal to a friend's link shows their take again" {
  tab = open_page(link)
  tab.click(css(".finds"))
  tab.click("Rehearse")
  tab.back()
  wait(2s)
  expect tab.address() == link and tab.is_visible("A friend's take of The Stranger")
  expect text_of(tab, "#score") == "22%" and text_of(tab, "#timecode") == "0:00 / 0:31"
  expect tab.is_focused("Play") and Speaker.play.calls.is_empty()
}

type Step = back | forward | menagerie | rehearse | record | drop_take | watch
type Steps = List<Step> where it.size <= 12

test "whatever led there, a take's address has that take under it" (steps: Steps) {
  set_time_limit(120s)
  heading = "A friend's take of The Stranger"
  tab = open_page(link)
  var behind = 0, ahead = 0
  for step in [Step.menagerie] + steps + [Step.back, Step.rehearse, Step.forward] {
    was_showing = tab.is_visible(heading)
    transport = text_of(tab, ".transport")
    match step {
      :back => if behind > 0 {
        tab.back()
        (behind, ahead) = (behind - 1, ahead + 1)
      }
      :forward => if ahead > 0 {
        tab.forward()
        (behind, ahead) = (behind + 1, ahead - 1)
      }
      :menagerie => if not tab.address().ends_with("#menagerie") {
        tab.click(css(".finds"))
        (behind, ahead) = (behind + 1, 0)
      }
      :rehearse => tab.press("escape")
      :record | :drop_take => {
        tab.press("escape")
        tab.click("Record Dry Gulch")
        if step == :drop_take {
          tab.hide()
          tab.show()
        }
      }
      :watch => {
        if tab.is_visible("First, rehearse") {
          tab.click("Watch a professional")
        } else {
          tab.press("p")
        }

        wait(1500ms)
      }
    }

    if not tab.address().starts_with(link) { continue }
    expect tab.is_visible(heading) and text_of(tab, "#score") == "22%"
    if not was_showing {
      expect text_of(tab, "#timecode") == "0:00 / 0:31" and tab.is_focused("Play")
      expect not tab.screen().contains("that take was dropped")
    } else if step != :watch {
      // A take that's showing already isn't paused or wound back.
      expect text_of(tab, ".transport") == transport
    }
  }
}
