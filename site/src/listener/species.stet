// The kinds of creature that the listener can imagine, and how to make each one.

pub table Species | label: Str                      | recipe: Str {
  unsure          | "Something with hooves"         | "A few clops of any kind."
  walker          | "A walking horse"               | "Even clops, about two a second."
  trotter         | "A trotting horse"              | "Even clops, a little over three a second."
  canterer        | "A cantering horse"             | "Three clops and a rest."
  galloper        | "A galloping horse"             | "Four quick clops and a rest."
  limper          | "A limping horse"               | "Long, short, long, short."
  biped           | "A two-legged horse"            | "Two clops and a long rest."
  tripod          | "A three-legged horse"          | "Long, long, short."
  spare_legs      | "A horse with legs to spare"    | "Five to eight clops and a rest, or a hurried trot."
  centipede       | "A horsipede"                   | "As fast as two fingers can go."
  giant           | "An enormous horse"             | "Even clops, a second apart."
  drunk           | "A horse fresh from the saloon" | "No rhythm at all."
  pair            | "Two horses"                    | "Both shells almost at once, every time."
}

// Whether it could pass for one healthy horse.
pub fn Species.is_ordinary(self) -> Bool {
  self is :unsure | :walker | :trotter | :canterer | :galloper
}
