import ../film/scenes { Scene }
import ./remarks { verdict }

fn unadvised(scene: Scene, track: Track) -> Review { review(scene.reel(), track, none) }

fn remarks_on(scene: Scene, taps: [Int]) -> List<Remark> {
  unadvised(scene, Track(taps)).notes.map(note => note.remark)
}

fn perfect(scene: Scene) -> List<Int> { scene.reel().footfall_times() }

// The note on the first scene's first trot, which has 16 footfalls from 10.2 s on.
fn trot_remark(taps: [Int]) -> Remark { remarks_on(:stranger, taps)[1] }

test "a perfect take gets only praise, and the listener imagines only healthy horses" {
  scene = Scene.all[each(0..Scene.all.size)]
  track = Track(perfect(scene))
  expect unadvised(scene, track).tally.score() == 100
  expect remarks_on(scene, track.taps).all(remark => remark.is_praise())
  for tap in track.taps {
    expect imagine_at(track, tap)?.species().is_ordinary() == true
  }
}

test "going quiet behind the barn is noted there, and nowhere else" {
  expect remarks_on(:stranger, perfect(:stranger).filter(tap => not (15_000 <= tap < 17_400)))
    == [:good, :good, :silent, :good, :good, :good, :good]
}

test "each fault gets its own note" {
  taps = perfect(:stranger)
  expect trot_remark(taps.map(tap => tap + 41)) == :late
  expect trot_remark(taps.map(tap => tap + 40)) == :good
  expect trot_remark(taps.map(tap => tap - 41)) == :early
  expect trot_remark(taps.map(tap => tap - 40)) == :good
  expect trot_remark(taps.map(tap => tap + 150)) == :out_of_step
  expect trot_remark(taps.filter(tap => tap != 12_000)) == :ragged
  expect trot_remark(taps.filter(tap => tap < 10_200 or tap % 600 == 0)) == :too_few
  expect trot_remark(taps + [10_350, 10_650, 10_950, 14_250, 14_550]) == :too_many
  expect trot_remark(taps + taps.map(tap => tap + 50)) == :imagined(:pair)
  expect trot_remark(taps.map(tap => if tap % 600 == 0 { tap } else { tap + 80 }))
    == :imagined(:limper)
}

// The trot's footfalls, with each of the last `count` moved by `shift`, or else left out.
fn spoiled_trot(count: Int, shift: Int?) -> List<Int> {
  perfect(:stranger).filter_map(tap => {
    if 15_000 - 300 * count <= tap < 15_000 { shift.map(late => tap + late) } else { some(tap) }
  })
}

test "three quarters of a passage's footfalls are enough to be only ragged" {
  expect [4, 5].map(count => trot_remark(spoiled_trot(count, none))) == [:ragged, :too_few]
  expect [4, 5].map(count => trot_remark(spoiled_trot(count, -150))) == [:ragged, :out_of_step]
}

test "a passage with every footfall hit needs 80% to be praised" {
  passage = Passage { gait: :trot, cover: none, start: 0, end: 600 }
  expect [48, 49].map(
    off => remark_on(passage, Tally { offsets: [off, -off], strays: 0 }, none, none)
  ) == [:good, :ragged]
}

test "a strange creature is mentioned if it's there for half of a passage's taps" {
  expect oddity([:walker, :limper, :walker, :limper]) == some(:limper)
  expect oddity([:walker, :limper, :walker, :limper, :giant]) is none
  expect oddity([]) is none
}

test "a note stays up for its passage, and for at least 2.2 s" {
  // The rock hides the horse from 25,860 to 26,640.
  reviewed = unadvised(:stranger, Track())
  expect [1199, 25_859, 25_860, 28_059, 28_060].map(time => reviewed.note_at(time)?.passage.start)
    == [none, 20_400, 25_860, 25_860, 26_640]
}

test "a clop during a halt is noted, but an early first step isn't" {
  // The horse halts from 6 s to 8 s.
  expect remarks_on(:gulch, perfect(:gulch) + [7000])[1] == :fidgeted
  expect remarks_on(:gulch, perfect(:gulch).map(tap => tap - 120))[1] == :kept_still
  expect remarks_on(:gulch, perfect(:gulch) + [7879])[1] == :fidgeted
}

test "drumming as fast as possible hits everything, and scores little" {
  tally = unadvised(:stranger, Track(List.filled_by(390, i => i * 80))).tally
  expect tally.hits() == tally.offsets.size and tally.score() < 25
}

test "a note gives its figures" {
  expect evidence(Tally { offsets: [30, none, 38], strays: 1 }, none)
    == "2 of 3 footfalls, 1 stray clop, 34 ms late"
  expect evidence(Tally { offsets: [-5], strays: 0 }, none) == "1 of 1 footfalls, 5 ms early"
  expect evidence(Tally { offsets: [], strays: 0 }, none) == "not a clop"
}

test "a figure is left out just if it points the other way from the take's lag" {
  advised: List<Advice?> = [Advice { lag: -10, score: 100 }, none, Advice { lag: 10, score: 100 }]
  expect advised.map(advice => evidence(Tally { offsets: [-5], strays: 0 }, advice))
    == ["1 of 1 footfalls, 5 ms early", "1 of 1 footfalls, 5 ms early", "1 of 1 footfalls"]
  expect advised.map(advice => evidence(Tally { offsets: [5], strays: 0 }, advice))
    == ["1 of 1 footfalls", "1 of 1 footfalls, 5 ms late", "1 of 1 footfalls, 5 ms late"]
}

test "the notes add up to the whole take" (times: List<u16>) {
  reviewed = unadvised(:gulch, Track(times.map(time => Int(time))))
  expect reviewed.notes.flat_map(note => note.tally.offsets) == reviewed.tally.offsets
  expect reviewed.notes.sum(note => note.tally.strays) == reviewed.tally.strays
  expect reviewed.tally.hits() + reviewed.tally.strays == times.size
}

test "the director doesn't use the same words twice running" {
  words = unadvised(:stranger, Track()).notes.map(note => note.words)
  expect words[..2] == [
    "It's a silent picture, but not that silent.",
    "Again! It's a silent picture, but not that silent.",
  ]
  praise = unadvised(:stranger, Track(perfect(:stranger))).notes.map(note => note.words)
  expect praise[1] == "Crisp! I can smell the saddle soap."
    and praise[3] == "Just like that. Don't change a thing."
}

test "each verdict begins at its own score" {
  expect [0, 1, 44, 45, 69, 70, 84, 85].map(score => verdict(score)[..4])
    == ["Did ", "What", "What", "It'l", "It'l", "That", "That", "Prin"]
}
