// Says whether presses count, during a punch-in. It lies over the film, where the player is
// looking.
import ../review/punch { Place, Punch }
import ./projector

table signal(place: Place) -> Str {
  :before => "Get ready. Presses don't count yet."
  :inside => "Presses count now!"
  :after  => "Stop. Presses no longer count."
}

pub view Lamp(punch: Punch) {
  live place = punch.place_of_press(projector.time)

  <p id="lamp" role="status" class.lit={@place == :inside}>{signal(@place)}</p>
}
