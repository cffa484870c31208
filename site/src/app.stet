import router
import widgets/toasts
import ./page/commands { press_key }
import ./page/desk { Desk }
import ./page/editing
import ./page/menagerie { Menagerie }
import ./page/playback
import ./page/progress
import ./page/projector
import ./page/sharing
import ./page/screening { Screening }
import ./page/screens { Screens }
import ./page/strip { Strip }
import ./page/studio
import ./sound/speaker { Speaker, WebSpeaker }

with Speaker = WebSpeaker {}

// Only two actions start a track, so that stopping those is enough to keep the speaker quiet.
claim never uses Speaker.play except [playback.play, playback.play_guide]

// Only the end of the player's own recording, an edit or an undo replaces a kept take.
claim never uses progress.keep_take except [studio.finish_take, editing.revise, editing.undo_edit]

task open_studio { projector.roll(0) }

task follow_address {
  restart on router.url

  await sharing.open_link()
}

view Page() {
  <main class="dark" on.keydown={press_key(event)}>
    <header class="masthead">
      <h1>"Coconuts " <i>"for a"</i> " Horse"</h1>
      <p>"The film is silent, and the listener's eyes are shut. You're the hooves."</p>
    </header>
    <Screens/>
    <Strip/>
    if studio.phase is :screening(artist) and studio.review is some(review) {
      <Screening artist={artist} review={review}/>
    } else {
      <Desk/>
    }
    <Menagerie/>
    // A toast would hide the film.
    if not studio.is_on_air { <toasts.ToastList/> }
  </main>
}
