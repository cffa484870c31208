// What's laid over the film: a title card at each end of a scene, and the director's comments.
import icons { Icon }
import ./projector
import ./studio

pub view Cards() {
  live note = studio.review?.note_at(projector.time)

  if projector.time < 0 and studio.is_on_air {
    <div class="title-card">
      <small>"Scene {studio.scene.number()}"</small>
      <strong>{studio.scene.title}</strong>
      <em>{studio.scene.summary}</em>
      <span class="count">{(-projector.time).ceil_div(1000)}</span>
    </div>
  } else if projector.time >= studio.reel.length - 900 and not studio.is_rehearsing {
    <div class="title-card"><strong>"The End"</strong></div>
  } else if @note is some(note) {
    <p class="comment"><Icon name={icons.megaphone}/>{note.words}</p>
  }
}
