// The two coconut shells. They're one big button, so that any finger anywhere on it makes a clop.
import widgets/shortcuts { KeyCaps }
import ./projector
import ./studio

pub view Shells() {
  live heard = studio.taps_heard
  live since_tap = studio.latest_tap.map(tap => projector.time - tap) else 1000
  live press = (1.0 - F64(@since_tap) / 180.0).clamp(0.0, 1.0)

  <button
    id="shells"
    class="plain shells"
    aria-label="Clop"
    autofocus
    on.pointerdown={if event.button == 0 { studio.clop(event.time_stamp) }}
    // A phone doesn't allow sound until the first finger has lifted.
    on.pointerup={studio.wake_speaker()}
    on.keydown={if event.key is " " | "Enter" { clop_by_key(event) }}
  >
    <svg viewBox="0 0 300 104" aria-hidden="true">
      <rect class="slab" x="4" y="86" width="292" height="16" rx="5"/>
      <Shell x={80} press={if @heard % 2 == 1 { @press } else { 0.0 }}/>
      <Shell x={220} press={if @heard % 2 == 0 { @press } else { 0.0 }}/>
    </svg>
    <span class="hint">
      <span class="keys">
        "Press " <KeyCaps keys="f"/> " and " <KeyCaps keys="j"/> " or click here"
      </span>
      <span class="touch">"Drum here with two fingers"</span>
    </span>
  </button>
}

// A key that's held down is still one press.
pub fn clop_by_key(event: KeyEvent) {
  if event.ctrl or event.meta or event.alt { return }
  event.prevent_default()
  if not event.repeat { studio.clop(event.time_stamp) }
}

view Shell(x: Int, press: F64) {
  live tilt = (if x < 150 { 9.0 } else { -9.0 }) * (1.0 - press)

  <path
    class="knock"
    opacity={press}
    d="M {x - 60} 78 l -10 -6 m 13 -6 l -7 -9 M {x + 60} 78 l 10 -6 m -13 -6 l 7 -9"
  />
  <g transform="translate({x} {68.0 + 16.0 * press}) rotate({@tilt})">
    <ellipse class="flesh" rx="50" ry={2.0 + 6.0 * (1.0 - press)}/>
    <ellipse class="hollow" cy="1" rx="41" ry={4.0 * (1.0 - press)}/>
    <path class="husk" d="M -52 0 C -54 -36 -28 -58 0 -58 C 28 -58 54 -36 52 0 Q 0 -7 -52 0 Z"/>
    <path
      class="fiber"
      d="M -42 -8 q 0 -20 13 -33 M -27 -9 q 0 -14 6 -24 M -9 -10 l 1 -14 M 11 -9 l -1 -16 M 28 -9 q 0 -16 -7 -27 M 42 -8 q 0 -19 -11 -31"
    />
    <path class="eyes" d="M -9 -46 h 0.1 M 8 -47 h 0.1 M 0 -36 h 0.1"/>
  </g>
}
