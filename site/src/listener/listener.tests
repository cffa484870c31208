import random
import ./helpers { tapped }
import ./specimens { sample_taps }

fn dream(taps: [Int]) -> Daydream { imagine(taps) else panic("nothing was imagined") }

// Moves taps that begin at 0, so that they follow `before` by the shortest halt.
fn after_halt(before: [Int], taps: [Int]) -> List<Int> {
  taps.map(tap => before[before.size - 1] + 2001 + tap)
}

fn portrait(gaps: [Int]) -> Text {
  imagined = dream(tapped(gaps, 12))
  "{imagined.caption()}, {imagined.horse.build.legs.size}"
}

test "each recipe gives its creature, with the right number of legs" {
  expect portrait([450]) == "A walking horse, 4"
  expect portrait([300]) == "A trotting horse, 4"
  expect portrait([190, 190, 400]) == "A cantering horse, 4"
  expect portrait([140, 140, 140, 400]) == "A galloping horse, 4"
  expect portrait([500, 300]) == "A limping horse, 4"
  expect portrait([450, 450, 620, 280]) == "A limping horse, 4"
  expect portrait([180, 700]) == "A two-legged horse, 2"
  expect portrait([420, 420, 200]) == "A three-legged horse, 3"
  expect portrait([200, 200, 200, 200, 550]) == "A horse with 5 legs, 5"
  expect portrait([200]) == "A horse with 6 legs, 6"
  expect portrait([150]) == "A horse with 8 legs, 8"
  expect portrait([100]) == "A horsipede, 12"
  expect portrait([1000]) == "An enormous horse, 4"
  expect portrait([200, 650, 330, 900, 150, 480, 260, 800, 400])
    == "A horse fresh from the saloon, 4"
  expect portrait([60, 390]) == "Two horses, 4"
}

test "a recipe that's followed gently still gives its creature" {
  expect portrait([220, 220, 340]) == "A cantering horse, 4"
  expect portrait([200, 200, 200, 290]) == "A galloping horse, 4"
  expect portrait([450, 450, 300]) == "A three-legged horse, 3"
  expect portrait([450, 450, 550, 350]) == "A limping horse, 4"
  expect portrait([200, 200, 200, 200, 290]) == "A horse with 5 legs, 5"
}

test "silence is nothing, and the first clops are a leg each" {
  expect imagine([]) is none
  expect [0, 1, 2, 3].map(more => dream(tapped([450], more)).horse.build.legs.size) == [1, 2, 3, 4]
}

test "two horses each have their own gait and their own steps" {
  both = dream(tapped([50, 140, 50, 140, 50, 350], 4))
  expect both.horse.build.species == :canterer and both.horse.landed == 3120
  expect both.second_horse?.build.species == :canterer and both.second_horse?.landed == 2770
}

test "the second horse leaves when the doubling stops" {
  taps = tapped([60, 390], 8) + tapped([450], 5).map(time => time + 4050)
  expect dream(taps).species() == :walker
}

test "the sore leg is the one that the horse hurries off" {
  horse = dream(tapped([500, 300], 6) + [5300]).horse
  expect horse.build.legs[horse.build.sore_leg else panic("no limp")] == horse.beat
}

test "one missed beat doesn't change the animal" {
  taps = tapped([300], 8) + tapped([300], 8).map(time => time + 3000)
  for heard in 5..=taps.size { expect dream(taps[..heard]).species() == :trotter }
}

test "a silence is a halt once it's over two seconds long" {
  trot = tapped([300], 8)
  expect dream(trot + [4400]).species() == :trotter
  expect dream(trot + [4401]).species() == :unsure
}

test "after a halt, the first clops are a leg each, whatever the creature was" {
  before = sample_taps(Species.all[each(0..Species.all.size)])
  for legs in 1..=4 {
    imagined = dream(before + after_halt(before, tapped([450], legs - 1)))
    expect imagined.species() == :unsure and imagined.horse.build.legs.size == legs
  }
}

test "after any creature and a halt, each creature takes as many clops to hear as at the start" {
  before = sample_taps(Species.all[each(0..Species.all.size)])
  for species in Species.all {
    after = after_halt(before, sample_taps(species))
    for heard in 1..=min(after.size, 26) {
      expect dream(before + after[..heard]) == dream(after[..heard])
    }
  }
}

test "only the latest of several halts counts" {
  expect dream([0, 3000, 3300, 6000, 6450]) == dream([6000, 6450])
}

test "the listener can't hear a tap that hasn't come yet" {
  track = Track(tapped([450], 8))
  expect imagine_at(track, -1) is none
  expect imagine_at(track, 899)?.horse.landed == 450
  expect imagine_at(track, 900)?.horse.landed == 900
}

test "unsteady fingers are still heard as the gait that they meant, nine times in ten" {
  (gaps, meant): (List<Int>, Species) = match each(0..4) {
    0 => ([450], :walker)
    1 => ([300], :trotter)
    2 => ([190, 190, 400], :canterer)
    else => ([520, 290], :limper)
  }

  var rng = random.new(7)
  taps = tapped(gaps, 300 / gaps.size).map(time => time + (rng.normal() * 22.0).to_int_clamped())
  heard = List.filled_by(290, i => dream(taps[..i + 10]).species())
  expect heard.count(species => species == meant) >= 261
}

test "taps at random are mostly heard as a drunk" {
  var rng = random.new(7)
  taps = tapped(List.filled_by(300, _ => rng.between(120, 800)), 1)
  heard = List.filled_by(290, i => dream(taps[..i + 10]).species())
  expect heard.count(species => species == :drunk) > 200
}

test "a figure of up to eight clops that's kept up is never heard as a drunk" (
  first: u8,
  others: List<u8>,
  scale: u8,
) {
  // The gaps are from 100 to 1885 ms, and at a small scale they're nearly even.
  gaps = ([first] + others.last_items(7)).map(gap => 100 + Int(gap) * (1 + Int(scale) % 7))
  taps = tapped(gaps, 12)
  for heard in 3 * gaps.size + 1..=taps.size { expect dream(taps[..heard]).species() != :drunk }
}

test "as a canter's rest shrinks, it turns into a trot and nothing else" {
  heard = List.filled_by(71, i => dream(tapped([190 + i, 190 + i, 400 - 2 * i], 8)).species())
  canters = heard.count(species => species == :canterer)
  expect 0 < canters < 71
  expect heard
    == List.filled(canters, Species.canterer) + List.filled(71 - canters, Species.trotter)
}

test "whatever is tapped, the latest tap is a hoof landing" (gaps: List<u8>, scale: u8) {
  taps = tapped(gaps.map(gap => Int(gap) * (Int(scale) % 10)), 3)
  imagined = dream(taps)
  expect max(imagined.horse.landed, imagined.second_horse?.landed else 0) == taps.last()
  expect imagined.horse.build.legs.has(imagined.horse.beat)
  expect imagined.horse.build.gaps.all(gap => gap > 0)
}

test "the animal doesn't depend on when the taps began" (gaps: List<u8>, later: u16) {
  taps = tapped(gaps.map(gap => Int(gap) * 3), 3)
  expect dream(taps.map(time => time + later)).horse.build == dream(taps).horse.build
}
