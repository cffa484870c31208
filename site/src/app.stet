import ./film/gait { Gait }
import ./film/picture { Picture }
import ./page/studio

view Page() {
  <main>
    <h1>"Coconuts for a Horse"</h1>
    <Picture reel={studio.reel} time={studio.time}/>
    for gait in [Gait.walk, Gait.trot, Gait.canter] {
      <button aria-pressed={studio.practice_gait == gait} on.click={studio.practice(gait)}>
        {gait.label}
      </button>
    }
  </main>
}
