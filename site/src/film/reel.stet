// A reel is a script of passages, and the footfalls and the journey that follow from it.
import ./gait { Gait, Hoof }

// The horse stands for this long at each end of a reel.
const opening = 1200
const closing = 2000

// Scenery that hides the horse.
pub table Cover | label: Str {
  rock          | "the rock"
  barn          | "the barn"
  saloon        | "the saloon"
  train         | "the train"
}

// A line of a script. With a cover, the horse is out of sight for all of those strides.
pub data Direction { gait: Gait, strides: Int, cover: Cover? = none }

pub data Passage { gait: Gait, cover: Cover?, start: Int, end: Int }
pub data Footfall { at: Int, hooves: List<Hoof>, gait: Gait, is_hidden: Bool }

pub type Reel {
  pub readonly passages: List<Passage>,
  pub readonly footfalls: List<Footfall>,
  pub readonly length: Int,
}

pub fn Reel.new(script: [Direction]) -> Reel {
  var passages = List<Passage>(), start = opening
  for line in script {
    end = start + line.strides * line.gait.stride
    passages.push(Passage { gait: line.gait, cover: line.cover, start, end })
    start = end
  }

  footfalls = passages.flat_map(passage => passage.footfalls())
  Reel { passages, footfalls, length: start + closing }
}

fn Passage.footfalls(self) -> List<Footfall> {
  var footfalls = List<Footfall>()
  for stride in 0..(@end - @start) / @gait.stride {
    for beat in @gait.beats() {
      at = @start + stride * @gait.stride + beat.offset
      footfalls.push(Footfall {
        at,
        hooves: beat.hooves,
        gait: @gait,
        is_hidden: @cover is not none,
      })
    }
  }

  footfalls
}

pub fn Passage.label(self) -> Text {
  if @cover is some(cover) { "{@gait.label} behind {cover.label}" } else { @gait.label }
}

pub fn Reel.footfall_times(self) -> List<Int> { @footfalls.map(footfall => footfall.at) }

pub fn Reel.passage_at(self, time: Int) -> Passage? {
  @passages.first_where(passage => passage.start <= time < passage.end)
}

// How far the horse has come. It's averaged over a moment, so that a change of gait isn't a jolt.
pub fn Reel.distance(self, time: Int) -> F64 {
  nearby = [-240, -180, -120, -60, 0, 60, 120, 180, 240]
  nearby.sum(offset => @sharp_distance(time + offset)) / F64(nearby.size)
}

fn Reel.sharp_distance(self, time: Int) -> F64 {
  @passages.sum(passage => {
    elapsed = time.clamp(passage.start, passage.end) - passage.start
    passage.gait.speed * F64(elapsed) / 1000.0
  })
}
