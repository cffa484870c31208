# Reviews

## 2027-01-09, at 2084630

One bug, and four things for the owner to decide. Times are milliseconds of film.

### Bug: presses made while the sound is stopped all sound at once when it comes back

- **Input:** Record The Stranger. Have the device stop the sound and refuse to resume it, as in a
  call. Press F ten times, 450 apart. Then let the sound come back, and press nothing. With
  test/recording.mjs, that's `stopSound("interrupted")`, the presses, and `startSound()`.
- **Right answer:** Silence until the next press. SPEC.md says that each press is one clop, and
  README.md that a recording carries on whatever the sound does. A clop whose moment has passed
  should be skipped, as a punch-in's old clops are.
- **What it did:** The moment that the sound came back, it played all ten on top of each other, as
  one bang. That peaks at 5.7, where one clop peaks at 0.56 and full scale is 1, so it's as loud as
  the device can go. Six presses in a rehearsal or a punch-in peak at 3.4.
- It's the same for a stop that's reported as "suspended", or isn't reported. It's also 5.7 on
  Chromium's live audio clock, suspended with `resume()` made to refuse. No real call was tried.

### For the owner to decide

1. **Should one clop too many cancel a halt?** In Dry Gulch, clop the ticket's limp L, one more at
   6000, and then eight 450 apart from 8000. The bubble says "A limping horse, standing still", and
   then "A limping horse" for the walk's first five clops. The walk's note is "Again! He's limping.
   Somebody fetch the vet.", which is the ticket's complaint. With that clop at 5999, the listener
   starts afresh. README.md does say that a halt is a silence of *more* than two seconds. But the
   film's halts last exactly two, so running on by one beat, dead in time, is enough to lose either.
2. **Should a flawless passage be scolded?** Clop The Night Express perfectly, but miss the trot's
   footfall at 26100. The listener has a trotting horse until 27750, and a limping one from then
   until 29550. The closing walk, 8 of 8 and dead on, gets "He's limping. Somebody fetch the vet."
   Miss 25800 instead, and it gets "Too many legs." The listener isn't holding on to an old animal
   here, since neither creature is heard before the walk. No other single miss, in any scene, has
   the director name a creature.
3. **Should an old screening be able to replace a newer take?** Open "Last take" in one tab, and
   finish a new take of that scene in another. In the first, press Later and then Undo. The new take
   is gone, with no warning and no way back once its screening has been left. README.md says that
   the latest edit wins, but here the net edit is nothing.
4. **Should a punch-in with no presses erase its passage?** Punch in on Dry Gulch's canter behind
   the barn, and just watch. The kept take drops from 88 clops to 82, with no notice. Undo brings
   them back, but only until you leave the take. Erasing is wanted in a halt, and perhaps only there.

### What else was tried, and held

The built site was run in Chromium, and looked at 390 and 1280 pixels wide.

- **Halts:** the ticket's cases, and 30 random links with a halt against the same links with nothing
  before it. The caption and the drawing were the same at all 579 clops.
- **Scores:** 30 ragged takes against a separate model of the matching, with the advice, "Line it
  up" and Undo. Perfect takes of each scene, and each with any one footfall missed.
- **Links:** empty, damaged, out of order, at the film's two ends, and with 4000 taps, which open in
  under half a second.
- **Storage:** full, denied, damaged, and shared by two tabs.
- **Controls:** double clicks on "Last take", "Punch in", Cut and Rehearse at five window sizes, and
  clopping with nothing in focus.
