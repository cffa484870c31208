// These use the browser's own Web Audio, where the other page tests have a fake speaker.
import test_tabs { wait }
import ./helpers { drum, open_kept, open_page, text_of }

with test_tabs

test "a screening can be played, paused, left and reloaded with real sound" {
  tab = open_page("/?scene=express&taps=1200-1390-1580")
  tab.click("Play")

  // A test's clock outruns the real audio clock, which the page takes for stalled sound. So the
  // film has to be moved by hand.
  wait(3s)
  tab.type("Position in the film", "3000")
  expect text_of(tab, "#imagined") == "A horse, standing still"
  tab.click("Play")
  tab.click("Pause")
  tab.click("Rehearse")
  tab.press("f")
  expect text_of(tab, "#imagined") == "Something with hooves"

  tab.click("Watch a professional")
  wait(2s)
  tab.reload()
  expect tab.is_visible("First, rehearse")
}

test "a take outlasts a reload at The End, or in its screening" {
  tab = open_page()
  tab.click("Record The Stranger")
  drum(tab, [4200], 1)
  wait(each(30s, 32s))
  tab.reload()
  tab.click("Last take")
  expect text_of(tab, "#totals") == "1 of 90 footfalls"
}

test "pressing things at random breaks nothing" {
  set_time_limit(120s)
  open_page(each("/", "/?scene=gulch&taps=1200-1500-1560-9000")).run_random_steps(40)
}

test "pressing things at random in the cutting room breaks nothing" {
  set_time_limit(120s)
  open_kept([50, 1200, 15_000, 31_700], slip: 290).run_random_steps(40)
}
