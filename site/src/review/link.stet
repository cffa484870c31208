// A take as the query of a link, so that it can be sent to a friend without a server.
import ../film/scenes { Scene }
import ../track { Track }

// Reviewing a take needs time that grows with the square of its taps, and anyone can write a link.
// This is over a hundred taps a second, which no hands can reach.
const most_taps = 4000

pub data Take { scene: Scene, track: Track }

// The scene goes last, so that a link that's cut short loses it and can't pass for a shorter take.
pub fn Take.query(self) -> Text { "?taps={write_taps(@track.taps)}&scene={@scene.name}" }

// Reads the query's two values, or gives none if they aren't a take that could have been recorded.
pub fn read_take(scene_name: Str, taps_text: Str) -> Take? {
  scene = try Scene.from_name(scene_name)
  Take { scene, track: Track(try read_taps(taps_text, scene.reel().length)) }
}

fn write_taps(taps: [Int]) -> Text { taps.map(tap => "{tap}").join("-") }

fn read_taps(text: Str, length: Int) -> List<Int>? {
  // Whoever wrote the link, its taps are ones that could be screened.
  claim if result is some(found) { fits_link(found, length) }
  claim if result is some(found) { text.is_empty() and found.is_empty() or spells(text, found) }
  claim if text.is_empty() { result is some([]) }
  claim every sent: List<Int> {
    if fits_link(sent, length) and spells(text, sent) { result == some(sent) }
  }

  var taps = List<Int>()
  if text.is_empty() { return taps }
  for part in text.split('-') {
    tap = try part.parse_digits(10)
    if tap > length or taps.size == most_taps { return none }
    taps.push(tap)
  }

  if taps.is_sorted() { taps } else { none }
}

// The taps that are written in a link are read back, each at the same millisecond.
pub proof fn link_keeps_taps(taps: [Int], length: Int) {
  require fits_link(taps, length)
  claim read_taps(write_taps(taps), length) is some(found) and found == taps

  if not taps.is_empty() { written_taps_spell(taps) }
}

proof fn written_taps_spell(taps: [Int]) {
  require not taps.is_empty() and taps.all(tap => tap >= 0)
  claim spells(write_taps(taps), taps)
}

spec fn spells(text: Str, taps: [Int]) -> Bool {
  parts = text.bytes.parts('-')
  parts.size == taps.size
    and (every i in 0..taps.size { parts[i].parse_digits(10) == some(taps[i]) })
}

spec fn fits_link(taps: [Int], length: Int) -> Bool {
  taps.size <= 4000 and taps.is_sorted() and taps.all(tap => 0 <= tap <= length)
}
