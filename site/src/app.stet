import ./page/desk { Desk }
import ./page/screens { Screens }
import ./page/shells { clop_by_key }
import ./page/strip { Strip }
import ./sound/speaker { Speaker, WebSpeaker }

with Speaker = WebSpeaker {}

view Page() {
  <main class="dark" on.keydown={if event.key is "f" | "F" | "j" | "J" { clop_by_key(event) }}>
    <header class="masthead">
      <h1>"Coconuts " <i>"for a"</i> " Horse"</h1>
      <p>"The film is silent, and the listener's eyes are shut. You're the hooves."</p>
    </header>
    <Screens/>
    <Strip/>
    <Desk/>
  </main>
}
