import test_tabs { BrowserTab, css, wait }
import ./sound/speaker { Speaker }

// Tests read what was played from the port's calls.
pub data SilentSpeaker {}

pub SilentSpeaker is Speaker {
  fn clop(self, _tap: Int) {}
}

pub fn text_of(tab: BrowserTab, selector: Str) -> Text { tab.texts(css(selector)).join("|") }

// Goes round these gaps so many times, with a press after each.
pub fn play(tab: BrowserTab, gaps: [Int], times: Int) {
  for _ in 0..times {
    for gap in gaps {
      wait(Duration.from_ms(gap))
      tab.press("f")
    }
  }
}
