// The scenes that there are to record.
import ./gait { Gait }
import ./reel { Direction, Reel }

pub table Scene | title: Str          | summary: Str {
  stranger      | "The Stranger"      | "He rode in at sunup, in no hurry. At first."
  gulch         | "Dry Gulch"         | "A quiet town. Too quiet. Mind the stops."
  express       | "The Night Express" | "The train had stopped. He couldn't afford to."
}

pub fn Scene.number(self) -> Int { Int(self) + 1 }

pub fn Scene.next(self) -> Scene? { Scene.all.get(Int(self) + 1) }

pub fn Scene.reel(self) -> Reel {
  match self {
    :stranger => Reel([
      Direction { gait: :walk, strides: 5 },
      Direction { gait: :trot, strides: 8 },
      Direction { gait: :trot, strides: 4, cover: :barn },
      Direction { gait: :trot, strides: 5 },
      Direction { gait: :canter, strides: 7 },
      Direction { gait: :canter, strides: 1, cover: :rock },
      Direction { gait: :canter, strides: 4 },
    ])
    :gulch => Reel([
      Direction { gait: :trot, strides: 8 },
      Direction { gait: :halt, strides: 2 },
      Direction { gait: :walk, strides: 3 },
      Direction { gait: :walk, strides: 3, cover: :saloon },
      Direction { gait: :walk, strides: 3 },
      Direction { gait: :halt, strides: 2 },
      Direction { gait: :canter, strides: 6 },
      Direction { gait: :canter, strides: 2, cover: :barn },
      Direction { gait: :canter, strides: 4 },
    ])
    :express => Reel([
      Direction { gait: :canter, strides: 7 },
      Direction { gait: :canter, strides: 1, cover: :rock },
      Direction { gait: :canter, strides: 3 },
      Direction { gait: :trot, strides: 6 },
      Direction { gait: :canter, strides: 5 },
      Direction { gait: :canter, strides: 6, cover: :train },
      Direction { gait: :canter, strides: 3 },
      Direction { gait: :trot, strides: 5 },
      Direction { gait: :walk, strides: 2 },
    ])
  }
}

// Two minutes of one gait, with nothing in the way.
pub fn practice_reel(gait: Gait) -> Reel {
  Reel([Direction { gait, strides: 120_000 / gait.stride }])
}
