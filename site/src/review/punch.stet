// A punch-in records one passage of a take again.
import ../film/reel { Passage, Reel }
import ../track { Track }
import ./matching { tolerance }
import ./tape { Tape }

pub type Place = before | inside | after

// The part of the slipped track that's replaced. An end that's none is open.
pub data Stretch { from: Int?, until: Int? }

pub fn Stretch.new(reel: Reel, passage: Passage) -> Stretch {
  Stretch {
    from: if reel.passages.first() == passage { none } else { passage.start - tolerance },
    until: if reel.passages.last() == passage { none } else { passage.end - tolerance },
  }
}

pub fn Stretch.place_of(self, time: Int) -> Place {
  claim (result == :inside) == @has(time)
  claim (result == :before) == (@from is some(from) and time < from)

  if @from is some(from) and time < from { return :before }
  if @until is some(until) and time >= until { return :after }
  :inside
}

// A stretch runs from 120 ms before its passage starts, until just short of 120 ms before it ends.
// The first takes in everything before it, and the last everything after.
pub proof fn stretch_leads_its_passage(reel: Reel, index: Int, time: Int) {
  require 0 <= index < reel.passages.size

  spec passage = reel.passages[index]
  claim Stretch(reel, passage).has(time)
    == ((index == 0 or passage.start - 120 <= time)
      and (index == reel.passages.size - 1 or time < passage.end - 120))
}

// `original` is the take as it was. Like its clops, the presses are held without the slip.
pub type Punch {
  pub readonly original: Tape,
  pub readonly passage: Passage,
  pub readonly stretch: Stretch,
  pub readonly length: Int,
  presses: List<Int>,
}
  claim every press in @presses {
    0 <= press <= @length and @stretch.has(press + @original.slip)
  }

pub fn Punch.new(original: Tape, reel: Reel, passage: Passage) -> Punch {
  claim result.original == original and result.presses.is_empty()
  claim result.stretch == Stretch(reel, passage) and result.length == reel.length

  Punch { original, passage, stretch: Stretch(reel, passage), length: reel.length, presses: [] }
}

// Whether a press at this time in the film comes too early to count, counts, or comes too late.
pub fn Punch.place_of_press(self, time: Int) -> Place {
  if time < 0 { return :before }
  if time > @length { return :after }
  @stretch.place_of(time + @original.slip)
}

// Returns whether the press was recorded.
pub fn Punch.press(edit self, time: Int) -> Bool {
  claim result == (0 <= time <= @length and @stretch.has(time + @original.slip))
  claim @presses == if result { old @presses + [time] } else { old @presses }
  claim identical(self, Punch { ..old self, presses: @presses })

  if @place_of_press(time) != :inside { return false }
  @presses.push(time)
  true
}

// The take with the presses so far in place of the stretch's old clops.
pub fn Punch.tape(self) -> Tape {
  claim result.slip == @original.slip

  // No clop outside the stretch is added, lost or moved, and inside it there are just the presses.
  claim every time: Int {
    result.recorded.taps.count(tap => tap == time)
      == if @stretch.has(time + @original.slip) {
        @presses.count(press => press == time)
      } else {
        @original.recorded.taps.count(tap => tap == time)
      }
  }

  // A take whose clops were all made during the film can still be kept.
  claim if @original.recorded.taps.all(tap => 0 <= tap <= @length) {
    result.recorded.taps.all(tap => 0 <= tap <= @length)
  }

  spared = @original.recorded.taps.filter(tap => @stretch.place_of(tap + @original.slip) != :inside)
  Tape { ..@original, recorded: Track(spared + @presses) }
}

// The old clops that play, to give the rhythm.
pub fn Punch.guide(self) -> Track {
  claim result.taps
    == @original.track(@length).taps.filter(tap => @stretch.from is some(from) and tap < from)

  earlier = @original.track(@length).taps.filter(tap => @stretch.place_of(tap) == :before)
  prove earlier.is_sorted()
  Track(earlier)
}

// What the listener hears: the guide, and then the new clops.
pub fn Punch.heard(self) -> Track {
  Track(@tape().track(@length).taps.filter(tap => @stretch.place_of(tap) != :after))
}

spec fn Stretch.has(self, time: Int) -> Bool {
  (if @from is some(from) { from <= time }) and (if @until is some(until) { time < until })
}
