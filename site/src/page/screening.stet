// The director's verdict and notes, which go under a take while it's screened.
import icons { Icon }
import ../review/director { Note, Review }
import ../review/matching { tolerance }
import ../review/remarks { verdict }
import ./commands { CommandButton }
import ./cutting { CuttingBench }
import ./editing
import ./phases
import ./playback
import ./projector
import ./sharing { CopyLink }
import ./studio { Artist }
import ./transport { Transport, timecode }

pub view Screening(artist: Artist, review: Review) {
  live current_start = review.note_at(projector.time)?.passage.start

  <Transport/>
  if editing.can_edit { <CuttingBench/> }
  <div class="screening">
    <Verdict artist={artist} review={review}/>
    <section>
      <h2>"The director's notes"</h2>
      <ol>
        for note in review.notes key note.passage.start {
          <NoteRow note={note} is_current={@current_start == note.passage.start}/>
        }
      </ol>
    </section>
  </div>
}

view Verdict(artist: Artist, review: Review) {
  live score = review.tally.score()

  <section class="verdict">
    <h2>"{artist.credit} of {studio.scene.title}"</h2>
    <div class="result" role="status">
      <strong id="score">"{@score}%"</strong>
      <div>
        <q id="verdict">{verdict(@score)}</q>
        <p id="totals">{review.totals}</p>
      </div>
    </div>
    if editing.can_edit and review.advice is some(advice) {
      <p id="advice"><Icon name={icons.megaphone}/>{advice.words()}</p>
    }
    <div class="row">
      if artist == :player {
        <CommandButton command={:retake} class="primary"/>
        if studio.scene.next() is some(next) {
          <button on.click={phases.record(next)}>"Next scene"</button>
        }
        <CopyLink/>
      } else {
        <CommandButton command={:try_it}/>
      }
      <CommandButton command={:leave}/>
    </div>
    <small>
      "A clop counts if it's within {tolerance} ms of a footfall, and the closer the better. A stray counts as a miss. Early and late are averages."
    </small>
  </section>
}

view NoteRow(note: Note, is_current: Bool) {
  <li>
    <button
      class="plain note"
      class.current={is_current}
      class.praise={note.remark.is_praise()}
      on.click={watch(note)}
    >
      <Icon name={if note.remark.is_praise() { icons.check } else { icons.megaphone }}/>
      <span>
        <b class="words">{note.words}</b>
        <small class="facts">
          "{timecode(note.passage.start)} · {note.passage.label()} · {note.figures}"
        </small>
      </span>
    </button>
    if editing.can_edit {
      <button
        class="punch"
        aria-label="Punch in on {note.passage.label()} at {timecode(note.passage.start)}"
        on.click={phases.punch_in(note.passage)}
      >
        "Punch in"
      </button>
    }
  </li>
}

fn watch(note: Note) {
  playback.play(playback.run_up(note.passage))
  Window.scroll_into_view("screens")
}
