// A reel is a script of passages, and the footfalls and the journey that follow from it.
import ./gait { Gait, Hoof }

// The horse stands for this long at each end of a reel.
const opening = 1200
const closing = 2000

// Scenery that hides the horse.
pub table Cover | label: Str {
  rock          | "the rock"
  barn          | "the barn"
  saloon        | "the saloon"
  train         | "the train"
}

// A line of a script. With a cover, the horse is out of sight for all of those strides.
pub data Direction { gait: Gait, strides: Int, cover: Cover? = none } where strides > 0

pub data Passage { gait: Gait, cover: Cover?, start: Int, end: Int }
pub data Footfall { at: Int, hooves: List<Hoof>, gait: Gait, is_hidden: Bool }

pub type Reel {
  pub readonly passages: List<Passage>,
  pub readonly footfalls: List<Footfall>,
  pub readonly length: Int,
}
  // The matching, the strip and the horse's legs all take the footfalls to be in order.
  claim is_in_order(@footfalls)

  // A tap that's as early or as late as it may be for a footfall is still made during the film.
  claim every footfall in @footfalls { 120 <= footfall.at <= @length - 120 }

  // Each passage is inside the film, and begins where the one before it ends.
  claim every passage in @passages { 0 <= passage.start < passage.end <= @length }
  claim every i in 1..@passages.size { @passages[i - 1].end == @passages[i].start }

  // Each footfall is in a passage, has its gait, and is hidden just when that has scenery. None is
  // in a halt.
  claim every footfall in @footfalls {
    any passage in @passages { belongs(footfall, passage) }
  }

pub fn Reel.new(script: [Direction]) -> Reel {
  // The script is followed, and no footfall is left out.
  claim result.passages.size == script.size
  claim every i in 0..script.size { follows(result.passages[i], script[i]) }
  claim result.footfalls.size == script.sum(line => line.strides * beats_in(line.gait))

  var passages = List<Passage>(), footfalls = List<Footfall>(), start = opening
  for done, line in script {
    // The script has been followed so far, and everything in it is over by `start`.
    invariant passages.size == done and (every i in 0..done { follows(passages[i], script[i]) })
    invariant start == if done == 0 { opening } else { passages[done - 1].end }
    invariant footfalls.size == script[..done].sum(it => it.strides * beats_in(it.gait))
    invariant is_in_order(footfalls) and (every it in footfalls { opening <= it.at < start })

    end = start + line.strides * line.gait.stride
    passage = Passage { gait: line.gait, cover: line.cover, start, end }
    footfalls.append(passage.footfalls())
    passages.push(passage)
    start = end
  }

  Reel { passages, footfalls, length: start + closing }
}

fn Passage.footfalls(self) -> List<Footfall> {
  proved require @start < @end
  claim is_in_order(result)
  claim every footfall in result { belongs(footfall, self) }
  claim result.size == (@end - @start) / @gait.stride * beats_in(@gait)

  var footfalls = List<Footfall>()
  for stride in 0..(@end - @start) / @gait.stride {
    for beat in @gait.beats() {
      at = @start + stride * @gait.stride + beat.offset
      footfalls.push(Footfall {
        at,
        hooves: beat.hooves,
        gait: @gait,
        is_hidden: @cover is not none,
      })
    }
  }

  footfalls
}

pub fn Passage.label(self) -> Text {
  if @cover is some(cover) { "{@gait.label} behind {cover.label}" } else { @gait.label }
}

pub fn Reel.footfall_times(self) -> List<Int> {
  claim result.size == @footfalls.size and result.is_sorted()
  claim every i in 0..result.size { result[i] == @footfalls[i].at }

  @footfalls.map(footfall => footfall.at)
}

// How many footfalls come before this time.
pub fn Reel.count_before(self, time: Int) -> Int {
  claim 0 <= result <= @footfalls.size
  claim every i in 0..@footfalls.size { (i < result) == (@footfalls[i].at < time) }

  @footfalls.partition_point(footfall => footfall.at < time)
}

pub fn Reel.passage_at(self, time: Int) -> Passage? {
  @passages.first_where(passage => passage.start <= time < passage.end)
}

// What the film shows at this time. The horse stands before the first passage and after the last.
pub fn Reel.caption_at(self, time: Int) -> Text { @passage_at(time)?.label() else Gait.halt.label }

pub fn Reel.longest_caption(self) -> Text {
  @passages.map(passage => passage.label()).max_by(it => it.size) else Gait.halt.label
}

// How far the horse has come. It's averaged over a moment, so that a change of gait isn't a jolt.
pub fn Reel.distance(self, time: Int) -> F64 {
  nearby = [-240, -180, -120, -60, 0, 60, 120, 180, 240]
  nearby.sum(offset => @sharp_distance(time + offset)) / F64(nearby.size)
}

fn Reel.sharp_distance(self, time: Int) -> F64 {
  @passages.sum(passage => {
    elapsed = time.clamp(passage.start, passage.end) - passage.start
    passage.gait.speed * F64(elapsed) / 1000.0
  })
}

pub spec fn is_in_order(footfalls: [Footfall]) -> Bool {
  every later in 0..footfalls.size {
    every earlier in 0..later { footfalls[earlier].at < footfalls[later].at }
  }
}

pub spec fn belongs(footfall: Footfall, passage: Passage) -> Bool {
  passage.start <= footfall.at < passage.end
    and footfall.gait == passage.gait
    and footfall.gait != :halt
    and footfall.is_hidden == (passage.cover is not none)
}

spec fn follows(passage: Passage, line: Direction) -> Bool {
  passage.gait == line.gait
    and passage.cover == line.cover
    and passage.end - passage.start == line.strides * line.gait.stride
}

spec fn beats_in(gait: Gait) -> Int {
  match gait {
    :halt => 0
    :walk => 4
    :trot => 2
    :canter => 3
  }
}
