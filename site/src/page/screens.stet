// The film and the daydream, side by side.
import ../film/picture { Picture }
import ../listener/bubble { Bubble, caption }
import ./cards { Cards }
import ./lamp { Lamp }
import ./menagerie { FindCount }
import ./projector
import ./studio

pub view Screens() {
  <div id="screens" class="screens">
    <figure>
      <div
        class="screen film"
        data-scene={if studio.phase == :rehearsing { none } else { some(studio.scene.name) }}
      >
        <Picture reel={studio.reel} time={projector.time}/>
        <Cards/>
        if studio.punch is some(punch) { <Lamp punch={punch}/> }
      </div>
      <figcaption>
        <small>"On film"</small>
        <b id="on-film">{studio.reel.passage_at(projector.time)?.label() else "Halt"}</b>
      </figcaption>
    </figure>
    <figure>
      <div class="screen">
        <Bubble dream={studio.dream} time={projector.time}/>
        <FindCount/>
      </div>
      <figcaption>
        <small>"The listener imagines"</small>
        <b id="imagined">{caption(studio.dream, projector.time)}</b>
      </figcaption>
    </figure>
  </div>
}
