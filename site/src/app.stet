import ./film/gait { Gait }
import ./film/picture { Picture }
import ./page/shells { Shells, clop_by_key }
import ./page/studio
import ./sound/speaker { Speaker, WebSpeaker }

with Speaker = WebSpeaker {}

view Page() {
  <main class="dark" on.keydown={if event.key is "f" | "F" | "j" | "J" { clop_by_key(event) }}>
    <h1>"Coconuts for a Horse"</h1>
    <Picture reel={studio.reel} time={studio.time}/>
    for gait in [Gait.walk, Gait.trot, Gait.canter] {
      <button aria-pressed={studio.practice_gait == gait} on.click={studio.practice(gait)}>
        {gait.label}
      </button>
    }
    <Shells/>
  </main>
}
