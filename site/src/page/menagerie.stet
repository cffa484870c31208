// Every creature that there is to find. Those that the player hasn't made yet are silhouettes.
import ../listener/creature { Creature }
import ../listener/species { Species }
import ../listener/specimens { collectable, sample_taps, specimen }
import ./progress

// A card shows this many milliseconds of its creature's rhythm.
const sample_length = 3000

pub view Menagerie() {
  <section id="menagerie">
    <h2>"The menagerie"</h2>
    <p>
      "The listener only has your rhythm to go on. Get it wrong on purpose, and see what turns up."
    </p>
    <ul>
      for species in collectable {
        <Card species={species} is_found={progress.creatures.has(species)}/>
      }
    </ul>
  </section>
}

// It goes in a corner of the daydream, and flashes at each find.
pub view FindCount() {
  <a class="finds" href="#menagerie" key={progress.creatures.size}>
    "{progress.creatures.size} of {collectable.size} found"
  </a>
}

view Card(species: Species, is_found: Bool) {
  live dream = specimen(species)
  live shown_taps = sample_taps(species).filter(tap => tap <= sample_length)

  <li class.found={is_found}>
    <svg
      class="portrait"
      viewBox={if species == :giant { "-360 -400 720 432" } else { "-265 -285 530 318" }}
      aria-hidden="true"
    >
      <Creature dream={@dream} time={@dream.horse.landed + 90}/>
    </svg>
    <h3>
      if is_found { {species.label} } else { "Not found yet" }
    </h3>
    <svg class="rhythm" viewBox="-50 -50 {sample_length + 100} 100" aria-hidden="true">
      for tap in @shown_taps { <circle cx={tap} r="42"/> }
    </svg>
    <p>{species.recipe}</p>
  </li>
}
