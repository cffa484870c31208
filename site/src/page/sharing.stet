// Sends a take as a link, and opens one that was sent.
import browser
import router
import widgets/toasts
import ../review/link { read_take }
import ./studio

pub action copy_link() {
  skip if running

  query = studio.current_take.query()
  if await Clipboard.write(window.location.origin + window.location.pathname + query) {
    toasts.show("The link is copied. It plays this take.", kind: :success)
  } else {
    toasts.show("This browser wouldn't copy the link.", kind: :error)
  }
}

pub fn open_link() {
  scene = router.query("scene")
  taps = router.query("taps")
  if scene is none and taps is none { return }
  if scene is some(name) and taps is some(text) and read_take(name, text) is some(sent) {
    // A take that's showing carries on, as it should through the link to the menagerie.
    is_showing = studio.phase == :screening and studio.artist == :friend and studio.current_take == sent
    if not is_showing { studio.open_take(sent, :friend) }
    await until studio.phase != :screening
  } else {
    toasts.show("That link is damaged, so its take can't be shown.", kind: :error)
  }

  // Once the person has moved on, a reload shouldn't bring the link's take back.
  router.replace("/")
}
