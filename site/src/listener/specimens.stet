// A sample of each creature for the menagerie. The listener imagines them from taps, like any
// other.
import ./listener { Daydream, imagine }
import ./species { Species }

pub const collectable = Species.all.filter(species => species != :unsure)

fn sample_gaps(species: Species) -> List<Int> {
  match species {
    :unsure => []
    :walker => [450]
    :trotter => [300]
    :canterer => [190, 190, 400]
    :galloper => [150, 150, 150, 400]
    :limper => [300, 520]
    :biped => [180, 700]
    :tripod => [420, 420, 200]
    :spare_legs => [190, 190, 190, 190, 190, 500]
    :centipede => [100]
    :giant => [1000]
    :drunk => [200, 650, 330, 900, 150, 480, 260, 800, 400]
    :pair => [70, 430]
  }
}

pub fn sample_taps(species: Species) -> List<Int> {
  var taps: List<Int> = [0], time = 0
  for gap in sample_gaps(species).repeat(32) {
    time += gap
    taps.push(time)
  }

  taps
}

pub fn specimen(species: Species) -> Daydream {
  imagine(sample_taps(species)) else panic("a sample has taps")
}
