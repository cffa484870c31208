// Reads back where things are drawn.
import test_tabs { BrowserTab, css }
import ./helpers { SilentSpeaker, drum, open_page }
import ./sound/speaker { Speaker }

with test_tabs, Speaker = SilentSpeaker {}

fn paused_at(time: Int, taps: Str) -> BrowserTab {
  tab = open_page("/?scene=stranger&taps={taps}")
  tab.type("Position in the film", "{time}")
  tab
}

// The x of a transform that begins "translate(x y)".
fn shift(tab: BrowserTab, selector: Str) -> F64 {
  transform = tab.attribute(css(selector), "transform") else panic("there's no transform")
  (x, _) = (transform.strip_prefix("translate(") else "").cut(' ')
  x.to_float() else panic("the transform has another form")
}

test "the strip has a late tap to the right of its footfall, and both under the line as they sound" {
  // The strip has a unit for each 5 ms, and the footfall is at 1200.
  tab = paused_at(1200, "1250")
  expect shift(tab, ".strip > g") == -240.0 and shift(tab, ".strip g:has(> .hit)") == 240.0
  expect tab.attribute(css(".tap"), "cx")?.to_float() == 250.0
  expect tab.attribute(css(".link"), "d") == "M 0 4 L 10 20"
}

test "a stray behind the barn isn't given away during the take, but is in the screening" {
  tab = open_page()
  tab.click("Record The Stranger")
  drum(tab, [3000 + 15_150], 1)
  expect tab.count(css(".stray")) == 0 and tab.count(css(".tap")) == 1

  screening = paused_at(16_000, "15150")
  expect screening.count(css(".stray")) == 1 and screening.count(css(".horseshoe")) == 28
}

test "the barn is drawn over the horse while it's said to be hidden" {
  // The barn is 936 wide, and the horse is halfway along it.
  tab = paused_at(16_200, "")
  expect (shift(tab, ".star") - shift(tab, "[data-cover=barn]")).is_near(468.0, 10.0)
  expect tab.count(css(".star ~ [data-cover=barn]")) == 1
}

test "a second horse's hoof lands on its own tap" {
  taps = "2000-2060-2450-2510-2900-2960-3350-3410-3800-3860"
  expect paused_at(3820, taps).count(css(".screen .gray .impact")) == 0
  expect paused_at(3860, taps).count(css(".screen .gray .impact")) == 1
}

// The puff of dust at a hoof is drawn at full strength only at the instant that it lands.
fn landings(tab: BrowserTab, picture: Str) -> Int {
  tab.count(css("{picture} .impact[opacity='1']"))
}

test "the film's hooves are drawn landing at the very time that a tap is judged against" {
  (footfall, hooves) = each((2100, 1), (10_500, 2), (21_180, 1))
  expect [-20, 0, 20].map(off => landings(paused_at(footfall + off, ""), ".star")) == [0, hooves, 0]
}

test "the creature's hooves are drawn landing at the very time of a tap" {
  taps = "2000-2300-2600-2900-3200-3500"
  expect [3480, 3500, 3520].map(time => landings(paused_at(time, taps), ".screen .creature"))
    == [0, 2, 0]
}

test "the strip's marks stay with their own footfalls and taps, late in a take" {
  // The first three taps are out of sight. The trot has footfalls at 12,000, 12,300 and 12,600.
  tab = paused_at(12_720, "1200-1650-2100-12000-12150-12330")
  expect [".hit", ".tap", ".stray"].map(mark => tab.count(css(mark))) == [2, 2, 1]
  expect tab.count(css("g[transform^='translate(2400'] > .hit")) == 1
  expect tab.attribute(css("g[transform^='translate(2460'] > .link"), "d") == "M 0 4 L 6 20"
  expect tab.attribute(css(".stray"), "d")?.starts_with("M 2426 ") == true

  // A footfall isn't missed while a tap could still count for it.
  last_missed = css("g[transform^='translate(2520'] > .missed")
  expect tab.count(last_missed) == 0
  tab.type("Position in the film", "12740")
  expect tab.count(last_missed) == 1
}
