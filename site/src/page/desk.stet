// The shells, and the controls on either side of them.
import icons { Icon }
import ../film/gait { Gait }
import ../film/reel { Passage }
import ../film/scenes { Scene }
import ./commands { CommandButton }
import ./phases
import ./progress
import ./projector
import ./shells { Shells }
import ./studio

table advice(gait: Gait) -> Str {
  :walk   => "Four slow, even beats. Clop as each hoof lands."
  :trot   => "The hooves land in pairs, and a pair is one clop."
  :canter => "Three quick beats, and a rest while he's in the air."
  :halt   => "Not a sound."
}

pub view Desk() {
  <div class="desk">
    <Shells/>
    match studio.phase {
      :rehearsing => {
        <Rehearsal/>
        <SceneList/>
      }
      :recording => <Recording/>
      :punching(punch) => <PunchIn passage={punch.passage}/>
      :screening(_) => {}
    }
  </div>
}

view Rehearsal() {
  <section class="before">
    <h2>"First, rehearse"</h2>
    <div class="segmented" role="group" aria-label="Gait to rehearse">
      for gait in [Gait.walk, Gait.trot, Gait.canter] {
        <button aria-pressed={studio.practice_gait == gait} on.click={studio.practice(gait)}>
          {gait.label}
        </button>
      }
    </div>
    <p>{advice(studio.practice_gait)}</p>
    <button class="link" on.click={phases.demonstrate()}>"Watch a professional"</button>
  </section>
}

view SceneList() {
  live suggested = Scene.all.first_where(scene => progress.best_score(scene) is none)

  <section class="after">
    <h2>"Then record a scene"</h2>
    for scene in Scene.all {
      <SceneRow scene={scene} is_suggested={scene == @suggested}/>
    }
  </section>
}

view SceneRow(scene: Scene, is_suggested: Bool) {
  <div class="scene-row" role="group" aria-label={scene.title}>
    <button
      class="scene"
      class.primary={is_suggested}
      aria-label="Record {scene.title}"
      on.click={phases.record(scene)}
    >
      <Icon name={icons.clapperboard}/>
      <span>{scene.title}</span>
      if progress.best_score(scene) is some(best) { <span class="best">"Best {best}%"</span> }
    </button>
    if progress.last_take(scene) is some(last) {
      <button class="link last-take" on.click={phases.open_take(scene, last, :player)}>
        "Last take"
      </button>
    }
  </div>
}

view Recording() {
  <OnAir
    title="Scene {studio.scene.number()}: {studio.scene.title}"
    bar_label="The scene so far"
    start={0}
    end={studio.reel.length}
  >
    <h2 class="on-air" role="status">
      if projector.time < 0 { "Stand by" } else { "Recording" }
    </h2>
    <p>"One clop for each footfall. When the horse goes out of sight, its hooves carry on."</p>
  </OnAir>
}

view PunchIn(passage: Passage) {
  <OnAir
    title="{studio.scene.title}: {passage.label()}"
    bar_label="The passage so far"
    start={passage.start}
    end={passage.end}
  >
    <h2 class="on-air">"Punching in"</h2>
    <p>
      "Join in whenever you like. Presses count while the lamp over the film is red, and replace the clops in the red box on the strip."
    </p>
  </OnAir>
}

// The desk while the film is recorded from `start` to `end`. The children say what to do.
view OnAir(title: Str, bar_label: Str, start: Int, end: Int, children: view()) {
  <section class="before">children()</section>
  <section class="after">
    <h2>{title}</h2>
    <progress
      aria-label={bar_label}
      max={end - start}
      value={max(projector.time - start, 0)}
    ></progress>
    <div class="row">
      <CommandButton command={:retake}/>
      <CommandButton command={:cut}/>
    </div>
  </section>
}
