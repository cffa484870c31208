// Sends a take as a link, and opens one that was sent.
import browser
import router
import widgets/toasts
import ../review/link { Take, read_take }
import ./studio

pub action copy_link() {
  skip if running

  query = Take { scene: studio.scene, track: studio.track }.query()
  if await Clipboard.write(window.location.origin + window.location.pathname + query) {
    toasts.show("The link is copied. It plays this take.", kind: :success)
  } else {
    toasts.show("This browser wouldn't copy the link.", kind: :error)
  }
}

pub fn open_link() {
  scene = router.query("scene")
  taps = router.query("taps")
  if scene is none and taps is none { return }
  if scene is some(name) and taps is some(text) and read_take(name, text) is some(sent) {
    // It waits for Play, since a browser allows no sound before a press.
    studio.screen(sent, :friend)
    await until studio.phase != :screening
  } else {
    toasts.show("That link is damaged, so its take can't be shown.", kind: :error)
  }

  // Once the person has moved on, a reload shouldn't bring the link's take back.
  router.replace("/")
}
