// How the film's horse moves its feet. Times are in milliseconds throughout the project.

// These are in the order of a pose's feet. The near side is the one that faces the camera.
pub type Hoof = near_hind | far_hind | near_fore | far_fore

// Hooves that land together make one sound, so they share a beat.
pub data Beat { offset: Int, hooves: List<Hoof> }

// The strides are a little slower than a real horse's, so that two fingers can keep up. A hoof
// stays on the ground for `stance`, and `speed` is in units of the picture each second.
pub table Gait | label: Str | stride: Int | stance: Int | speed: F64 {
  halt         | "Halt"     | 1000        | 0           | 0.0
  walk         | "Walk"     | 1800        | 1150        | 70.0
  trot         | "Trot"     | 600         | 290         | 240.0
  canter       | "Canter"   | 780         | 250         | 340.0
}

pub fn Gait.beats(self) -> List<Beat> {
  match self {
    :halt => []
    :walk => [
      Beat { offset: 0, hooves: [:near_hind] },
      Beat { offset: 450, hooves: [:near_fore] },
      Beat { offset: 900, hooves: [:far_hind] },
      Beat { offset: 1350, hooves: [:far_fore] },
    ]
    :trot => [
      Beat { offset: 0, hooves: [:near_hind, :far_fore] },
      Beat { offset: 300, hooves: [:far_hind, :near_fore] },
    ]
    :canter => [
      Beat { offset: 0, hooves: [:far_hind] },
      Beat { offset: 190, hooves: [:near_hind, :far_fore] },
      Beat { offset: 380, hooves: [:near_fore] },
    ]
  }
}
