// The two coconut shells. They're one big button, so that any finger anywhere on it makes a clop.
import widgets/shortcuts { KeyCaps }
import ./recording

// The shells take turns, whichever key is pressed.
var presses = 0

fn strike(stamp: F64) {
  @presses += 1
  recording.clop(stamp)
}

pub view Shells() {
  <button
    id="shells"
    class="plain shells"
    aria-label="Clop"
    autofocus
    on.pointerdown={if event.button == 0 { strike(event.time_stamp) }}
    // A phone doesn't allow sound until the first finger has lifted.
    on.pointerup={recording.wake_speaker()}
    on.keydown={if event.key is " " | "Enter" { clop_by_key(event) }}
  >
    <svg viewBox="0 0 300 104" aria-hidden="true">
      <rect class="slab" x="4" y="86" width="292" height="16" rx="5"/>
      <Shell x={80} tilt={9} strikes={(@presses + 1) / 2}/>
      <Shell x={220} tilt={-9} strikes={@presses / 2}/>
    </svg>
    <span class="hint">
      <span class="keys">
        "Press " <KeyCaps keys="f"/> " and " <KeyCaps keys="j"/> " or click here"
      </span>
      <span class="touch">"Drum here with two fingers"</span>
    </span>
  </button>
}

// A key that's held down is still one press.
pub fn clop_by_key(event: KeyEvent) {
  if event.ctrl or event.meta or event.alt { return }
  event.prevent_default()
  if not event.repeat { strike(event.time_stamp) }
}

// Each strike draws the shell afresh, which restarts its animation.
view Shell(x: Int, tilt: Int, strikes: Int) {
  <g transform="translate({x} 84)" class.struck={strikes > 0} key={strikes}>
    <path class="knock" d="M -60 -6 l -10 -6 m 13 -6 l -7 -9 M 60 -6 l 10 -6 m -13 -6 l 7 -9"/>
    <g class="shell" style.rotate="{tilt}deg">
      <ellipse class="flesh" rx="50" ry="8"/>
      <ellipse class="hollow" cy="1" rx="41" ry="4"/>
      <path class="husk" d="M -52 0 C -54 -36 -28 -58 0 -58 C 28 -58 54 -36 52 0 Q 0 -7 -52 0 Z"/>
      <path class="fiber" d="M -42 -8 q 0 -20 13 -33 M -27 -9 q 0 -14 6 -24 M -9 -10 l 1 -14"/>
      <path class="fiber" d="M 11 -9 l -1 -16 M 28 -9 q 0 -16 -7 -27 M 42 -8 q 0 -19 -11 -31"/>
      <path class="eyes" d="M -9 -46 h 0.1 M 8 -47 h 0.1 M 0 -36 h 0.1"/>
    </g>
  </g>
}
