// What the player has achieved, which the browser keeps.
import json { Json }
import storage
import widgets/toasts
import ../film/scenes { Scene }
import ../listener/species { Species }

data Progress { creatures: List<Species> = [], best_scores: Map<Text, Int> = Map() }
Progress is Json

live saved = storage.slot("progress", Progress {}, shows_notice: false)

// The slot's own notice would come up over the shells in the middle of a take, and a toast waits.
task mind_saving {
  run while @saved.has_failed

  toasts.show("Your finds and scores couldn't be saved on this device.", kind: :error, duration: 0s)
}

pub live creatures = @saved.value.creatures

pub fn best_score(scene: Scene) -> Int? { @saved.value.best_scores.get(scene.name) }

pub fn note_creature(species: Species) {
  if species == :unsure or @creatures.has(species) { return }
  @saved.change(it => if not it.creatures.has(species) { it.creatures.push(species) })
}

pub fn note_score(scene: Scene, score: Int) {
  @saved.change(
    it => it.best_scores[scene.name] = max(score, it.best_scores.get(scene.name) else 0)
  )
}
