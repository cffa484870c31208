// The listener has their eyes shut. Nothing in this folder may use the film (see package.stet), so
// all that they have to go on is when the taps came.
import ../track { Track }
import ./animal { Animal }
import ./rhythm { Rhythm, find_echoes, find_faint_rhythm, find_rhythm, since_halt }
import ./species { Species }

// A listener holds on to an animal through a stumble or a change of gait, for up to this many taps.
const patience = 10

pub data Daydream { horse: Animal, second_horse: Animal? = none }

// What the listener has in mind when the film reaches `time`.
pub fn imagine_at(track: Track, time: Int) -> Daydream? {
  // There's an animal from the first tap on, and each tap since the latest halt is one step of one
  // horse.
  claim (result is none) == track.taps.all(tap => tap > time)
  claim if result is some(dream) {
    is_last_run(track.taps[..track.taps.count(tap => tap <= time)], steps_in(dream))
  }

  imagine(track.taps[..track.count_by(time)])
}

// Two tracks that have had the same taps so far give the same animal, whatever comes later.
pub proof fn only_past_taps_matter(a: Track, a_time: Int, b: Track, b_time: Int) {
  require a.taps[..a.count_by(a_time)] == b.taps[..b.count_by(b_time)]
  claim imagine_at(a, a_time) == imagine_at(b, b_time)
}

// Nothing before a halt affects the animal for a clop after it, which is just what it would be if
// the take had begun with the first such clop.
pub proof fn a_halt_is_a_fresh_start(taps: [Int], first: Int) {
  require 0 < first < taps.size and taps[first] - taps[first - 1] > 2000
  claim if imagine(taps) returns whole and imagine(taps[first..]) returns afresh { whole == afresh }
}

// So from that clop on, a track can't be told from one that has nothing before the halt.
pub proof fn a_track_forgets_at_a_halt(track: Track, first: Int, rest: Track, time: Int) {
  require 0 < first < track.taps.size and track.taps[first] - track.taps[first - 1] > 2000
  require rest.taps == track.taps[first..] and time >= track.taps[first]
  claim if imagine_at(track, time) returns whole and imagine_at(rest, time) returns afresh {
    whole == afresh
  }

  spec so_far = track.taps[..track.count_by(time)]
  a_halt_is_a_fresh_start(so_far, first)
}

pub fn imagine(taps: [Int]) -> Daydream? {
  claim (result is none) == taps.is_empty()
  claim if result is some(dream) { is_last_run(taps, steps_in(dream)) }

  // Each of the first four clops, of a take or after a halt, is a leg of something with hooves.
  claim if result is some(dream) and steps_in(dream) <= 4 {
    dream.species() == :unsure and dream.horse.build.legs.size == steps_in(dream)
  }

  // The latest tap is always a hoof landing.
  claim if result is some(dream) {
    dream.horse.landed == taps.last() or dream.second_horse?.landed == taps.last()
  }

  if taps.is_empty() { return none }
  imagine_run(since_halt(taps))
}

// These taps have no halt among them.
fn imagine_run(taps: [Int]) -> Daydream {
  claim steps_in(result) == taps.size
  claim result.horse.landed == taps.last() or result.second_horse?.landed == taps.last()
  claim if taps.size <= 4 { result.second_horse is none and is_guess(result.horse) }

  echoes = find_echoes(taps)
  for taps_ago in 0..min(patience, taps.size) {
    heard = taps.size - taps_ago
    if sounds_doubled(echoes[..heard]) { return two_horses(taps, echoes) }
    if find_rhythm(taps[..heard]) is not none { break }
  }

  Daydream { horse: one_horse(taps) }
}

// Four doubled steps in a row, give or take a tap, are too many to be slips.
fn sounds_doubled(echoes: [Bool]) -> Bool { echoes.last_items(9).count(is_echo => is_echo) >= 4 }

fn two_horses(taps: [Int], echoes: [Bool]) -> Daydream {
  claim steps_in(result) == taps.size
  claim result.horse.landed == taps.last() or result.second_horse?.landed == taps.last()

  var first = List<Int>(), second = List<Int>()
  for i, tap in taps {
    // Each tap goes to one horse or the other.
    invariant first.size + second.size == i
    invariant i == 0 or first.last() == taps[i - 1] or second.last() == taps[i - 1]

    if echoes[i] { second.push(tap) } else { first.push(tap) }
  }

  Daydream { horse: one_horse(first), second_horse: one_horse(second) }
}

fn one_horse(taps: [Int]) -> Animal {
  claim result.steps == taps.size and result.landed == taps.last()
  claim if taps.size <= 4 { is_guess(result) }

  if latest_animal(taps, find_rhythm) is some(animal) { return animal }
  if taps.size <= patience { return Animal.guess(taps) }
  latest_animal(taps, find_faint_rhythm) else Animal.drunk(taps)
}

// The animal for the latest rhythm that `find` hears, if that's recent enough to hold on to.
fn latest_animal(taps: [Int], find: fn([Int]) -> Rhythm?) -> Animal? {
  claim if result is some(animal) { animal.steps == taps.size and animal.landed == taps.last() }

  for taps_ago in 0..min(patience, taps.size) {
    if find(taps[..taps.size - taps_ago]) is some(rhythm) { return Animal(rhythm, taps, taps_ago) }
  }

  none
}

pub fn Daydream.species(self) -> Species {
  if @second_horse is none { @horse.build.species } else { :pair }
}

pub fn Daydream.caption(self) -> Text {
  if @species() == :spare_legs { return "A horse with {@horse.build.legs.size} legs" }
  @species().label
}

spec fn steps_in(dream: Daydream) -> Int { dream.horse.steps + (dream.second_horse?.steps else 0) }

spec fn is_guess(animal: Animal) -> Bool {
  animal.build.species == :unsure and animal.build.legs.size == animal.steps
}

// Whether the last `count` taps are just those since the latest silence of over two seconds, or are
// all of them if there's been none.
spec fn is_last_run(taps: [Int], count: Int) -> Bool {
  first = taps.size - count
  0 <= first < taps.size
    and (first == 0 or taps[first] - taps[first - 1] > 2000)
    and (every i in first + 1..taps.size { taps[i] - taps[i - 1] <= 2000 })
}
