// The film and the daydream, side by side.
import ../film/picture { Picture }
import ../listener/bubble { Bubble, caption }
import ./studio

pub view Screens() {
  <div class="screens">
    <figure>
      <div class="screen film"><Picture reel={studio.reel} time={studio.time}/></div>
      <figcaption>
        <small>"On film"</small>
        <b id="on-film">{studio.reel.passage_at(studio.time)?.label() else "Halt"}</b>
      </figcaption>
    </figure>
    <figure>
      <div class="screen"><Bubble dream={studio.dream} time={studio.time}/></div>
      <figcaption>
        <small>"The listener imagines"</small>
        <b id="imagined">{caption(studio.dream, studio.time)}</b>
      </figcaption>
    </figure>
  </div>
}
