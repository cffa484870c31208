// The director watches a take, and has a note on each passage of the film.
import ../film/reel { Passage, Reel }
import ../listener/listener { imagine_at }
import ../listener/species { Species }
import ../track { Track }
import ./advice { Advice, is_misleading }
import ./matching { tolerance }
import ./remarks { Remark, evidence, reworded }
import ./sync { Sync, compare }
import ./tally { Tally }

// An average offset beyond this many milliseconds is worth a note.
const noticeable_drift = 40

pub data Note { passage: Passage, tally: Tally, remark: Remark, words: Text, figures: Text }
pub data Review { tally: Tally, totals: Text, notes: List<Note>, advice: Advice? }

// The notes and the figures are made to agree with the advice that the take has earned, if any.
pub fn review(reel: Reel, track: Track, advice: Advice?) -> Review {
  // The take is tallied from its own taps and its reel's footfalls. Each tap is a hit or a stray.
  claim result.tally.offsets == compare(track.taps, reel.footfall_times()).offsets
  claim result.tally == compare(track.taps, reel.footfall_times()).tally()
  claim result.tally.hits() + result.tally.strays == track.taps.size

  // Each passage has a note, and between them the notes have each footfall and each stray once.
  claim result.notes.map(note => note.passage) == reel.passages
  claim result.notes.flat_map(note => note.tally.offsets) == result.tally.offsets
  claim if not reel.passages.is_empty() {
    result.notes.sum(note => note.tally.strays) == result.tally.strays
  }

  // A passage with a missed footfall or a stray is never praised.
  claim every note in result.notes {
    if note.remark.is_praise() { is_flawless(note.tally) }
  }

  // A late take is never told that it's rushing, or an early one that it's dragging.
  claim result.advice == advice
  claim every note in result.notes { not contradicts(note.remark, advice) }

  sync = compare(track.taps, reel.footfall_times())
  var notes = List<Note>(), said = List<Text>()
  for index in 0..reel.passages.size {
    invariant notes.flat_map(it => it.tally.offsets)
      == sync.offsets[
        ..if index == 0 { 0 } else { reel.count_before(reel.passages[index - 1].end) }
      ]
    invariant notes.sum(it => it.tally.strays)
      == strays_in(reel, track, sync, 0, index, track.taps.size)
    invariant every it in notes {
      if it.remark.is_praise() { is_flawless(it.tally) }
    }

    note = note_on(reel, track, sync, index, advice)
    repeats = said.count(words => words == note.words)
    said.push(note.words)
    notes.push(Note { ..note, words: reworded(note.remark, note.words, repeats) })
  }

  tally = sync.tally()
  Review { tally, totals: evidence(tally, advice), notes, advice }
}

fn note_on(reel: Reel, track: Track, sync: Sync, index: Int, advice: Advice?) -> Note {
  proved require 0 <= index < reel.passages.size
  proved require sync.offsets.size == reel.footfalls.size and sync.is_stray.size == track.taps.size
  claim result.passage == reel.passages[index]
  claim result.tally.offsets
    == sync.offsets[reel.count_before(result.passage.start)..reel.count_before(result.passage.end)]
  claim result.tally.strays == strays_in(reel, track, sync, index, index + 1, track.taps.size)
  claim if result.remark.is_praise() { is_flawless(result.tally) }
  claim not contradicts(result.remark, advice)

  passage = reel.passages[index]
  offsets = sync.offsets[reel.count_before(passage.start)..reel.count_before(passage.end)]
  var strays: Size = 0, imagined = List<Species>()
  for i, tap in track.taps {
    if passage_of_tap(reel, tap) != index { continue }
    if sync.is_stray[i] { strays += 1 }
    if imagine_at(track, tap) is some(dream) { imagined.push(dream.species()) }
  }

  tally = Tally { offsets, strays }
  remark = remark_on(passage, tally, oddity(imagined), advice)
  Note { passage, tally, remark, words: remark.words(passage), figures: evidence(tally, advice) }
}

// A tap that's a little early belongs to the passage that it was meant for. One from before the
// horse sets off, or after it stops, goes with the first passage or the last.
fn passage_of_tap(reel: Reel, tap: Int) -> Int {
  claim 0 <= result < max(reel.passages.size, 1)

  reel.passages.find_last_where(passage => passage.start - tolerance <= tap) else 0
}

// The strange creature that the listener imagined for at least half of these taps, if there is one.
fn oddity(imagined: [Species]) -> Species? {
  imagined.first_where(species => {
    not species.is_ordinary() and 2 * imagined.count(other => other == species) >= imagined.size
  })
}

// The director only mentions the worst thing.
fn remark_on(passage: Passage, tally: Tally, creature: Species?, advice: Advice?) -> Remark {
  footfalls = tally.offsets.size
  taps = tally.hits() + tally.strays
  if passage.gait == :halt {
    return if taps == 0 { :kept_still } else { :fidgeted }
  }

  if taps == 0 { return :silent }
  if creature is some(species) { return :imagined(species) }
  if taps * 4 < footfalls * 3 { return :too_few }
  if taps * 4 > footfalls * 5 { return :too_many }
  if tally.hits() * 4 < footfalls * 3 { return :out_of_step }

  drift = tally.drift() else panic("most of the footfalls were hit")
  if drift.abs() > noticeable_drift {
    if is_misleading(drift, advice) { return :out_of_step }
    return if drift > 0 { :late } else { :early }
  }

  is_clean = tally.hits() == footfalls and tally.strays == 0
  if is_clean and tally.score() >= 80 { :good } else { :ragged }
}

// The note to show when the film is at `time`. One on a short passage lingers, so it can be read.
pub fn Review.note_at(self, time: Int) -> Note? {
  @notes.first_where(
    note => note.passage.start <= time < max(note.passage.end, note.passage.start + 2200)
  )
}

spec fn contradicts(remark: Remark, advice: Advice?) -> Bool {
  advice is some(given)
    and (remark == :early and given.lag > 0 or remark == :late and given.lag < 0)
}

spec fn is_flawless(tally: Tally) -> Bool {
  tally.strays == 0 and tally.offsets.all(offset => offset is not none)
}

// How many of the first `taps` taps are strays that belong to the passages from `first` up to
// `end`.
spec fn strays_in(reel: Reel, track: Track, sync: Sync, first: Int, end: Int, taps: Int) -> Int {
  range_list(0, taps).count(i => {
    sync.is_stray.get(i) == some(true)
      and first <= passage_of_tap(reel, track.taps.get(i) else 0) < end
  })
}
