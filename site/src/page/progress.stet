// What the player has achieved, which the browser keeps.
import json { Json }
import storage
import widgets/toasts
import ../film/scenes { Scene }
import ../listener/species { Species }
import ../review/kept { KeptTake }
import ../review/tape { Tape }

data Progress { creatures: List<Species> = [], best_scores: Map<Text, Int> = Map() }
Progress is Json

live saved = storage.slot("progress", Progress {}, shows_notice: false)

// Each take has its own slot, so that one that can't be read costs nothing else.
live stranger_take = storage.slot("take/stranger", KeptTake {}, shows_notice: false)
live gulch_take = storage.slot("take/gulch", KeptTake {}, shows_notice: false)
live express_take = storage.slot("take/express", KeptTake {}, shows_notice: false)

// A function can't return a slot, so this stands in for one.
data TakeSlot { kept: KeptTake, has_failed: Bool, set: later nonblocking fn(KeptTake) }

fn take_slot(scene: Scene) -> TakeSlot {
  match scene {
    :stranger => stand_in(@stranger_take)
    :gulch => stand_in(@gulch_take)
    :express => stand_in(@express_take)
  }
}

fn stand_in(slot: storage.slot<KeptTake>) -> TakeSlot {
  TakeSlot { kept: slot.value, has_failed: slot.has_failed, set: kept => slot.set(kept) }
}

// A slot's own notice would come up over the shells in the middle of a take, and a toast waits.
task mind_saving {
  run while @saved.has_failed or Scene.all.any(scene => take_slot(scene).has_failed)

  toasts.show(
    "Your finds, scores and takes couldn't be saved on this device.",
    kind: :error,
    duration: 0s,
  )
}

pub live creatures = @saved.value.creatures

pub fn best_score(scene: Scene) -> Int? { @saved.value.best_scores.get(scene.name) }

pub fn note_creature(species: Species) {
  if species == :unsure or @creatures.has(species) { return }
  @saved.change(it => if not it.creatures.has(species) { it.creatures.push(species) })
}

pub fn note_score(scene: Scene, score: Int) {
  @saved.change(
    it => it.best_scores[scene.name] = max(score, it.best_scores.get(scene.name) else 0)
  )
}

pub fn last_take(scene: Scene) -> Tape? { take_slot(scene).kept.tape(scene.reel().length) }

pub fn keep_take(scene: Scene, tape: Tape) {
  if not tape.recorded.taps.is_empty() { take_slot(scene).set(KeptTake(tape)) }
}
