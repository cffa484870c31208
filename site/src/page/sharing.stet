// Sends a take as a link, and opens one that was sent.
import browser
import icons { Icon }
import router
import widgets/toasts
import ../review/link { read_take }
import ../review/tape { Tape }
import ./phases
import ./studio

pub view CopyLink() {
  // The page's address, once the browser has refused. The rest of the link follows any edits.
  var uncopied: Text? = none
  var refusals = 0

  action copy_link() {
    skip if running

    address = window.location.origin + window.location.pathname
    if await Clipboard.write(address + studio.current_take.query()) {
      @uncopied = none
      toasts.show("The link is copied. It plays this take.", kind: :success)
    } else {
      @uncopied = address
      @refusals += 1
    }
  }

  <button on.click={copy_link()}><Icon name={icons.link}/>"Copy link"</button>
  if @uncopied is some(address) {
    // Each refusal draws the field afresh, which selects it again.
    <label key={@refusals}>
      "This browser wouldn't copy the link, so copy it from here."
      <textarea
        id="uncopied"
        readonly
        autofocus
        value={address + studio.current_take.query()}
        on.mount={element.select()}
      ></textarea>
    </label>
  }
}

pub fn open_link() {
  scene = router.query("scene")
  taps = router.query("taps")
  if scene is none and taps is none { return }
  if scene is some(name) and taps is some(text) and read_take(name, text) is some(sent) {
    // A take that's showing carries on, as it should through the link to the menagerie.
    is_showing = studio.phase == :screening(:friend) and studio.current_take == sent
    if not is_showing {
      phases.open_take(sent.scene, Tape { recorded: sent.track }, :friend)
    }

    await until not studio.is_screening
  } else {
    toasts.show("That link is damaged, so its take can't be shown.", kind: :error)
  }

  // Once the person has moved on, a reload shouldn't bring the link's take back.
  router.replace("/")
}
