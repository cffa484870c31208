// The film and the daydream, side by side.
import ../film/picture { Picture }
import ../listener/bubble { Bubble, caption, longest_caption }
import ./cards { Cards }
import ./lamp { Lamp }
import ./menagerie { FindCount }
import ./projector
import ./studio

pub view Screens() {
  live longest_on_film = studio.reel.longest_caption()

  <div id="screens" class="screens">
    <figure>
      <div
        class="screen film"
        data-scene={if studio.is_rehearsing { none } else { some(studio.scene.name) }}
      >
        <Picture reel={studio.reel} time={projector.time}/>
        <Cards/>
        if studio.phase is :punching(punch) { <Lamp punch={punch}/> }
      </div>
      <Caption heading="On film" longest={@longest_on_film}>
        <b id="on-film">{studio.reel.caption_at(projector.time)}</b>
      </Caption>
    </figure>
    <figure>
      <div class="screen">
        <Bubble dream={studio.dream} time={projector.time}/>
        <FindCount/>
      </div>
      <Caption heading="The listener imagines" longest={longest_caption()}>
        <b id="imagined">{caption(studio.dream, projector.time)}</b>
      </Caption>
    </figure>
  </div>
}

// The longest caption lies unseen under this one, so that nothing below moves when it changes.
view Caption(heading: Str, longest: Str, children: view()) {
  <figcaption>
    <div><small>{heading}</small> " " children()</div>
    <div class="spacer"><small>{heading}</small> " " <b>{longest}</b></div>
  </figcaption>
}
