// What the director says.
import ../film/gait { Gait }
import ../film/reel { Passage }
import ../listener/species { Species }
import ./advice { Advice, is_misleading }
import ./tally { Tally }

pub type Remark =
  | kept_still
  | fidgeted
  | silent
  | imagined(Species)
  | too_few
  | too_many
  | out_of_step
  | late
  | early
  | ragged
  | good

pub fn Remark.is_praise(self) -> Bool { self is :kept_still | :good }

pub fn Remark.words(self, passage: Passage) -> Text {
  if passage.cover is some(cover) {
    match self {
      :silent | :too_few => return "A horse behind {cover.label} still has feet."
      :out_of_step | :ragged => return "What happened to him behind {cover.label}?"
      :good => return "I could see him right through {cover.label}."
      else => {}
    }
  }

  match self {
    :kept_still => "Beautiful silence. I could hear the sagebrush."
    :fidgeted => "The horse is standing still. So who was that?"
    :silent => "It's a silent picture, but not that silent."
    :imagined(species) => complaint(species)
    :too_few => "He seems to be tiptoeing. Every hoof, please."
    :too_many => "More clops than hooves. We don't pay by the clop."
    :out_of_step => "A fine horse, but it's in some other picture."
    :late => "You're dragging. The horse gets there before his feet."
    :early => "You're rushing. His feet get there before he does."
    :ragged => "Nearly. It's a horse, but he's had a long day."
    :good => praise(passage.gait)
  }
}

// The director tires of saying the same thing. It's been said `repeats` times already.
pub fn reworded(remark: Remark, words: Str, repeats: Int) -> Text {
  if repeats == 0 { return words }
  if remark.is_praise() {
    return [
      "Just like that. Don't change a thing.",
      "I believe every hoof.",
      "Give this person a raise.",
    ][(repeats - 1) % 3]
  }

  ["Again! ", "Must I repeat myself? ", "I give up. "][min(repeats - 1, 2)] + words
}

table praise(gait: Gait) -> Str {
  :walk   => "Now that's a mosey."
  :trot   => "Crisp! I can smell the saddle soap."
  :canter => "Magnificent. My hat blew off."
  :halt   => "Lovely."
}

table complaint(species: Species) -> Str {
  :limper     => "He's limping. Somebody fetch the vet."
  :biped      => "I hear two legs. Where's the rest of him?"
  :tripod     => "I count three legs. The script says four."
  :spare_legs => "Too many legs. Who's going to shoe all those?"
  :centipede  => "That's a centipede. This is a western."
  :giant      => "That horse is forty feet tall. Wrong picture."
  :drunk      => "Has this horse been in the saloon?"
  :pair       => "I hear two horses. The budget covers one."
  else        => "That's certainly a horse."
}

// The figures behind a note, such as "11 of 12 footfalls, 2 strays, 34 ms late".
pub fn evidence(tally: Tally, advice: Advice?) -> Text {
  var parts = List<Text>()
  if not tally.offsets.is_empty() {
    parts.push("{tally.hits()} of {tally.offsets.size} footfalls")
  }

  if tally.strays > 0 {
    parts.push(tally.strays.with_noun("stray clop", "stray clops"))
  }

  if tally.drift() is some(drift) and drift != 0 and not is_misleading(drift, advice) {
    parts.push("{drift.abs()} ms {if drift > 0 { "late" } else { "early" }}")
  }

  if parts.is_empty() { "not a clop" } else { parts.join(", ") }
}

pub table verdict(score: Int) -> Str {
  85..   => "Print it!"
  70..85 => "That's a horse."
  45..70 => "It'll do for the matinee."
  1..45  => "What was that animal?"
  else   => "Did we lose the coconuts?"
}
