# Reviews

The bugs below have since been fixed, and the owner has answered the questions. README.md says what
holds today.

## 2027-01-09, at 4232cc0

A second look at the same code, where the review below didn't go. One small bug, and five things for
the owner to decide. That review's bug and questions are still open. Sizes are those of the page in
Chromium, with its touch emulation for phones. No real phone was tried.

### Bug: on a big phone held sideways, "Canter" lies over the shells and takes their clops

- **Input:** Open the page at 932 by 430, with touch. In the rehearsal, touch the shells 30 pixels in
  from their left edge, level with the gait buttons.
- **Right answer:** A clop. README.md says that touching the shells clops, and no control should lie
  over them. At 860 by 400 and 844 by 390, none does.
- **What it did:** The touch wasn't a clop, and it changed the film from a walk to a canter. "Canter"
  covers 49 pixels of the shells' width. The scenes' names run out of their buttons too, by up to 54
  pixels, or 129 with a best score. The last letters of "The Stranger" are lost, dark on dark.
- It's the same at 861 by 400, 896 by 414, 915 by 412 and 932 by 370. In a short laptop window the
  shells are clear, but "Best" still spills, by 53 pixels at 1280 by 585 and 15 at 1366 by 625.

### For the owner to decide

1. **Should a late take be told that it's rushing?** Clop every footfall of The Stranger 200 ms late.
   The advice is "Your track is 200 ms late". Beside it, all three notes on the trot say "You're
   rushing", and "100 ms early", since each clop is nearer the next footfall. A player who obeys the
   notes gets later still. A take that's 200 ms early is told "You're dragging".
2. **Should a phone show the creature's whole name?** "A horse fresh from the saloon" is cut to "A
   horse fresh f…" at 390 by 664, and to "A horse f…" at 844 by 390. At that size, and at 375 by 553,
   even "A trotting horse" doesn't fit. "The listener imagines" is always shown in full.
3. **Should Escape at "The End" throw the take away?** Record The Stranger, and press Escape while
   that card is up. The take isn't scored or kept, and there's no notice. Hiding the tab or reloading
   after the last footfall keeps it.
4. **Should a link be able to play at any loudness?** README.md says that an edited link plays as
   edited. One with 100 taps at 1200 peaks at 57, where a clop is 0.56 and full scale is 1. One with
   40 taps together every 100 ms goes on for ten seconds, and peaks at 23. Either is offered as "A
   friend's take", and sounds when Play is pressed.
5. **Should P and R work on a keyboard with no Latin letters?** With a Russian layout's key events,
   the F key clops, but the P and R keys do nothing in a screening. Their buttons still work.

### What else was tried, and held

- **Playback:** 30 screenings with 40 random plays, pauses, seeks, notes, slips and undos each, heard
  through test/microphone.js. All 651 clops were within 2 ms of their places, none was missing or
  doubled, and the kept take always had the slip that was shown.
- **The listener:** 250 links with odd figures and gaps of 0 to 2001 ms gave no error or broken
  drawing. A perfect take of each scene brings no strange creature. With random errors of about 10 ms
  in each clop, the director named one in none of 300 takes. At 20 ms it was 5, and at 30 ms, 72.
- **Leaving:** going to another page and Back, in a take and in a screening, and with the saved
  takes and finds changed meanwhile. A reload just after the last footfall keeps the take.
- **A slow device:** a whole screening with the processor slowed ten times, and over two minutes of
  quick clops in a rehearsal with it slowed four times.
- **Controls:** two fingers that slide as they drum, and double clicks on each note, Record, Retake,
  "Next scene" and "Watch a professional" at six window sizes. A notice about one take or punch-in
  didn't come back over the next.

## 2027-01-09, at 2084630

One bug, and four things for the owner to decide. Times are milliseconds of film.

### Bug: presses made while the sound is stopped all sound at once when it comes back

- **Input:** Record The Stranger. Have the device stop the sound and refuse to resume it, as in a
  call. Press F ten times, 450 apart. Then let the sound come back, and press nothing. With
  test/recording.mjs, that's `stopSound("interrupted")`, the presses, and `startSound()`.
- **Right answer:** Silence until the next press. SPEC.md says that each press is one clop, and
  README.md that a recording carries on whatever the sound does. A clop whose moment has passed
  should be skipped, as a punch-in's old clops are.
- **What it did:** The moment that the sound came back, it played all ten on top of each other, as
  one bang. That peaks at 5.7, where one clop peaks at 0.56 and full scale is 1, so it's as loud as
  the device can go. Six presses in a rehearsal or a punch-in peak at 3.4.
- It's the same for a stop that's reported as "suspended", or isn't reported. It's also 5.7 on
  Chromium's live audio clock, suspended with `resume()` made to refuse. No real call was tried.

### For the owner to decide

1. **Should one clop too many cancel a halt?** In Dry Gulch, clop the ticket's limp L, one more at
   6000, and then eight 450 apart from 8000. The bubble says "A limping horse, standing still", and
   then "A limping horse" for the walk's first five clops. The walk's note is "Again! He's limping.
   Somebody fetch the vet.", which is the ticket's complaint. With that clop at 5999, the listener
   starts afresh. README.md does say that a halt is a silence of *more* than two seconds. But the
   film's halts last exactly two, so running on by one beat, dead in time, is enough to lose either.
2. **Should a flawless passage be scolded?** Clop The Night Express perfectly, but miss the trot's
   footfall at 26100. The listener has a trotting horse until 27750, and a limping one from then
   until 29550. The closing walk, 8 of 8 and dead on, gets "He's limping. Somebody fetch the vet."
   Miss 25800 instead, and it gets "Too many legs." The listener isn't holding on to an old animal
   here, since neither creature is heard before the walk. No other single miss, in any scene, has
   the director name a creature.
3. **Should an old screening be able to replace a newer take?** Open "Last take" in one tab, and
   finish a new take of that scene in another. In the first, press Later and then Undo. The new take
   is gone, with no warning and no way back once its screening has been left. README.md says that
   the latest edit wins, but here the net edit is nothing.
4. **Should a punch-in with no presses erase its passage?** Punch in on Dry Gulch's canter behind
   the barn, and just watch. The kept take drops from 88 clops to 82, with no notice. Undo brings
   them back, but only until you leave the take. Erasing is wanted in a halt, and perhaps only there.

### What else was tried, and held

The built site was run in Chromium, and looked at 390 and 1280 pixels wide.

- **Halts:** the ticket's cases, and 30 random links with a halt against the same links with nothing
  before it. The caption and the drawing were the same at all 579 clops.
- **Scores:** 30 ragged takes against a separate model of the matching, with the advice, "Line it
  up" and Undo. Perfect takes of each scene, and each with any one footfall missed.
- **Links:** empty, damaged, out of order, at the film's two ends, and with 4000 taps, which open in
  under half a second.
- **Storage:** full, denied, damaged, and shared by two tabs.
- **Controls:** double clicks on "Last take", "Punch in", Cut and Rehearse at five window sizes, and
  clopping with nothing in focus.
