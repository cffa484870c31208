// What the keys do, and the buttons that do the same.
import widgets/shortcuts { KeyCaps }
import ./phases
import ./shells { clop_by_key }
import ./studio
import ./transport { play_or_pause }

pub table Command | label: Str        | keys: Str {
  retake          | "Retake"          | "r"
  try_it          | "Record your own" | "r"
  cut             | "Cut"             | "escape"
  leave           | "Rehearse"        | "escape"
  toggle          | "Play or pause"   | "p"
}

// R is next to F, so during a take it does nothing.
live available: List<Command> = match studio.phase {
  :rehearsing => []
  :recording | :punching(_) => [:cut]
  :screening(_) => [:retake, :try_it, :leave, :toggle]
}

var listener = shortcuts.Listener()

pub fn press_key(event: KeyEvent) {
  // The codes are for keyboards that have no Latin letters.
  if event.key is "f" | "F" | "j" | "J" or event.code is "KeyF" | "KeyJ" {
    return clop_by_key(event)
  }

  if event.repeat { return }
  commands = @available.map(it => shortcuts.Command { id: it, label: it.label, keys: it.keys })

  // The page's only field is a link that can't be typed in, so the keys work there too.
  press = KeyEvent { ..event, in_text_field: false }
  if @listener.press(press, commands) is some(command) { run(command) }
}

fn run(command: Command) {
  match command {
    :retake | :try_it => phases.retake()
    :cut => phases.cut()
    :leave => phases.rehearse()
    :toggle => play_or_pause()
  }
}

pub view CommandButton(command: Command, ...button) {
  <button aria-label={command.label} on.click={run(command)} ...>
    {command.label}
    if @available.has(command) {
      <span class="wide-only"><KeyCaps keys={command.keys}/></span>
    }
  </button>
}
