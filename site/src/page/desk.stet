// The shells, and the controls on either side of them.
import ../film/gait { Gait }
import ./shells { Shells }
import ./studio

table advice(gait: Gait) -> Str {
  :walk   => "Four slow, even beats. Clop as each hoof lands."
  :trot   => "The hooves land in pairs, and a pair is one clop."
  :canter => "Three quick beats, and a rest while he's in the air."
  :halt   => "Not a sound."
}

pub view Desk() {
  <div class="desk">
    <Shells/>
    <section class="before">
      <h2>"Rehearse"</h2>
      <div class="segmented" role="group" aria-label="Gait to rehearse">
        for gait in [Gait.walk, Gait.trot, Gait.canter] {
          <button aria-pressed={studio.practice_gait == gait} on.click={studio.practice(gait)}>
            {gait.label}
          </button>
        }
      </div>
      <p>{advice(studio.practice_gait)}</p>
    </section>
  </div>
}
