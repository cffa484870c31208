import router
import widgets/toasts
import ./page/commands { press_key }
import ./page/desk { Desk }
import ./page/editing
import ./page/hiding
import ./page/menagerie { Menagerie }
import ./page/phases
import ./page/playback
import ./page/progress
import ./page/projector
import ./page/recording
import ./page/sharing
import ./page/screening { Screening }
import ./page/screens { Screens }
import ./page/strip { Strip }
import ./page/studio
import ./sound/speaker { Speaker, WebSpeaker }

with Speaker = WebSpeaker {}

// A phase can't begin without ending the last.
claim never uses studio.set_up except [phases.enter]

// Only two actions start a track, so that stopping those is enough to keep the speaker quiet.
claim never uses Speaker.play except [playback.play, playback.play_guide]

// Only the end of the player's own recording, an edit or an undo replaces a kept take.
claim never uses progress.keep_take except [
  recording.finish_take,
  editing.revise,
  editing.undo_edit,
]

task open_studio { projector.roll(0) }

task run_film {
  loop {
    projector.advance_to(await Window.next_frame())
    if not projector.is_rolling { continue }
    match studio.phase {
      :rehearsing => if projector.time >= studio.reel.length { studio.loop_practice() }
      :recording => recording.finish_take_if_over()
      :punching(punch) => recording.finish_punch_if_over(punch)
      :screening(_) => if projector.time >= studio.reel.length { playback.stop_at_end() }
    }
  }
}

task mind_hiding {
  loop {
    await Window.wait_for(["visibilitychange"])
    if not Window.is_visible() { hiding.leave_stage() }
  }
}

task follow_address {
  restart on router.url

  await sharing.open_link()
}

view Page() {
  <main class="dark" on.keydown={press_key(event)}>
    <header class="masthead">
      <h1>"Coconuts " <i>"for a"</i> " Horse"</h1>
      <p>"The film is silent, and the listener's eyes are shut. You're the hooves."</p>
    </header>
    <Screens/>
    <Strip/>
    if studio.phase is :screening(artist) and studio.review is some(review) {
      <Screening artist={artist} review={review}/>
    } else {
      <Desk/>
    }
    <Menagerie/>
    // A toast would hide the film.
    if not studio.is_on_air { <toasts.ToastList/> }
  </main>
}
