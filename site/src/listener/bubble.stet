// Draws the listener, and a thought bubble with their daydream in it.
import ./creature { Creature }
import ./listener { Daydream }
import ./motion
import ./species { Species }

const cloud = """
  M 190 110 A 80 80 0 0 1 310 56 A 110 90 0 0 1 470 42 A 110 90 0 0 1 630 50 A 85 85 0 0 1 760 110
  A 80 85 0 0 1 790 240 A 80 85 0 0 1 780 370 A 85 80 0 0 1 670 460 A 120 80 0 0 1 510 476
  A 120 80 0 0 1 350 466 A 90 80 0 0 1 226 392 A 80 80 0 0 1 156 270 A 90 90 0 0 1 190 110 Z
  """

const meadow_width = 800.0

pub view Bubble(dream: Daydream?, time: Int) {
  <svg viewBox="0 0 840 525" role="img" aria-label="The daydream: {caption(dream, time)}">
    <rect width="840" height="525" fill="#1d2740"/>
    <clipPath id="cloud"><path d={cloud}/></clipPath>
    <g clip-path="url(#cloud)">
      <rect width="840" height="525" fill="#d5eaf5"/>
      <Meadow distance={dream.map(it => motion.distance(it.horse, time)) else 0.0}/>
    </g>
    <path class="rim" d={cloud}/>
    <circle class="puff" cx="168" cy="372" r="15"/>
    <circle class="puff" cx="141" cy="398" r="8"/>
    if dream is some(imagined) {
      <g transform="translate(456 418) scale(1.04)"><Creature dream={imagined} time={time}/></g>
      <Poof key={imagined.caption()}/>
    } else {
      <text class="prompt" x="476" y="230">"I hear no horse."</text>
    }
    <Listener species={dream?.species()}/>
  </svg>
}

pub fn caption(dream: Daydream?, time: Int) -> Text {
  imagined = dream else return "Nothing yet"
  if not motion.has_stopped(imagined.horse, time) { return imagined.caption() }
  standing_still(if imagined.species().is_ordinary() { "A horse" } else { imagined.caption() })
}

pub fn longest_caption() -> Text {
  longest = Species.all.max_by(species => species.label.size) else panic("there are species")
  standing_still(longest.label)
}

fn standing_still(name: Str) -> Text { "{name}, standing still" }

view Meadow(distance: F64) {
  <circle cx="700" cy="128" r="40" fill="#ffe9a3"/>
  <path d="M 100 360 Q 260 270 420 340 T 840 310 V 525 H 100 Z" fill="#b5d9b4"/>
  <rect y="376" width="840" height="150" fill="#93c783"/>
  for i in 0..9 {
    x = 80.0 + (F64(i * 89) - distance).floor_mod(meadow_width)
    <g transform="translate({x.to_fixed(1)} {400 + i * 37 % 70})">
      <path class="stalk" d="M 0 0 l -7 -11 M 0 0 v -15 M 0 0 l 7 -11"/>
      if i % 2 == 0 {
        <circle cy="-17" r="4.5" fill={if i % 4 == 0 { "#fff" } else { "#ffd966" }}/>
      }
    </g>
  }
}

// A puff of smoke, as the listener changes their mind.
view Poof() {
  <g class="poof">
    for i in 0..7 {
      <circle cx={340 + i * 42} cy={240 + i * 53 % 120} r={46 + i * 17 % 26}/>
    }
  </g>
}

// Their eyes stay shut, but their brows and mouth give them away.
view Listener(species: Species?) {
  live is_puzzled = species.map(it => not it.is_ordinary()) else false

  <g transform="translate(78 452)">
    <path d="M -62 74 Q -58 34 0 34 Q 58 34 62 74 Z" fill="#b4483c"/>
    <circle r="41" fill="#e9b68c"/>
    <path
      d="M -41 -4 Q -44 -44 0 -44 Q 44 -44 41 -4 Q 30 -30 8 -30 Q -26 -24 -41 -4 Z"
      fill="#3a2418"
    />
    <path class="band" d="M -46 0 Q -50 -52 0 -52 Q 50 -52 46 0"/>
    <rect class="earphone" x="-56" y="-14" width="18" height="36" rx="8"/>
    <rect class="earphone" x="38" y="-14" width="18" height="36" rx="8"/>
    <path class="feature" d="M -22 3 q 7 7 14 0 M 10 3 q 7 7 14 0"/>
    if @is_puzzled {
      <path class="feature" d="M -23 -6 l 15 1 M 9 -13 q 8 -8 16 -1 M -9 24 q 5 -6 10 -1 t 10 -2"/>
    } else {
      <path class="feature" d="M -10 20 q 11 10 22 0"/>
    }
  </g>
}
