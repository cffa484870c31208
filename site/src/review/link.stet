// A take as the query of a link, so that it can be sent to a friend without a server.
import ../film/scenes { Scene }
import ../track { Track }

// Reviewing a take needs time that grows with the square of its taps, and anyone can write a link.
// This is over a hundred taps a second, which no hands can reach.
const most_taps = 4000

pub data Take { scene: Scene, track: Track }

pub fn Take.query(self) -> Text {
  "?scene={@scene.name}&taps={@track.taps.map(tap => "{tap}").join("-")}"
}

// Reads the query's two values. A link that's damaged gives none, and not some other take.
pub fn read_take(scene_name: Str, taps_text: Str) -> Take? {
  scene = try Scene.from_name(scene_name)
  if taps_text.is_empty() { return Take { scene, track: Track() } }

  length = scene.reel().length
  var taps = List<Int>()
  for part in taps_text.split('-') {
    tap = try part.parse_digits(10)
    if tap > length or taps.size == most_taps { return none }
    taps.push(tap)
  }

  if taps.is_sorted() { Take { scene, track: Track(taps) } } else { none }
}
