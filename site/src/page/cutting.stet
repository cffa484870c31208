// The controls that slip the player's own take, and undo its edits.
import icons { Icon }
import ../review/tape { slip_step }
import ./editing
import ./studio

fn describe(slip: Int) -> Text {
  if slip == 0 { return "No slip" }
  "{slip.abs()} ms {if slip < 0 { "earlier" } else { "later" }}"
}

// A button that has run out is only marked as disabled, so that it keeps the keyboard's focus.
pub view CuttingBench() {
  <div class="bench" role="group" aria-label="Edit this take">
    <div class="slip">
      <button
        aria-disabled={studio.tape.slipped_by(-slip_step) is none}
        on.click={editing.slip_by(-slip_step)}
      >
        <Icon name={icons.chevron_left}/>
        "Earlier"
      </button>
      <output id="slip" aria-label="Slip">{describe(studio.tape.slip)}</output>
      <button
        aria-disabled={studio.tape.slipped_by(slip_step) is none}
        on.click={editing.slip_by(slip_step)}
      >
        "Later"
        <Icon name={icons.chevron_right}/>
      </button>
    </div>
    <button on.click={editing.line_up()}><Icon name={icons.magnet}/>"Line it up"</button>
    <button aria-disabled={not editing.can_undo} on.click={editing.undo_edit()}>
      <Icon name={icons.undo_2}/>
      "Undo"
    </button>
  </div>
}
