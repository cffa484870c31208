// Draws a horse in a pose. Its colors are CSS variables, which the picture that it's in sets.
import ./outline
import ./pose { Pose }

const tail = """
  M 4 -4 C -22 -10 -30 14 -30 38 C -30 56 -34 68 -38 80 L -28 74 L -28 92 L -18 78 L -13 88
  C -4 66 -8 44 -8 28 C -8 14 -4 8 4 8 Z
  """

const mane = """
  M 92 -226 C 74 -230 62 -222 52 -220 L 57 -214 L 38 -208 L 44 -202 L 26 -192 L 33 -188
  L 16 -174 L 24 -172 L 12 -160 L 60 -160 Z
  """

const neck_and_head = """
  M 22 -156 C 40 -180 58 -214 88 -220 L 86 -240 Q 98 -234 100 -220 C 116 -216 134 -200 148 -188
  C 156 -180 150 -168 140 -169 C 134 -168 130 -174 124 -176 C 112 -176 102 -178 96 -184
  C 86 -168 82 -146 73 -120 L 34 -116 Z
  """

// The children are carried on its back.
pub view Horse(pose: Pose, children: view()) {
  live stretch = outline.stretch(pose.feet.size)

  <g class="horse">
    <ellipse class="shadow" cy="2" rx={100.0 + @stretch} ry="7"/>
    <g class="far">
      for index in 1..pose.feet.size by 2 { <Leg pose={pose} index={index}/> }
    </g>
    <g transform="translate(0 {-pose.rise}) rotate({pose.pitch} 0 {outline.middle})">
      <path
        class="hair"
        transform="translate({-72.0 - @stretch} -153) rotate({pose.tail})"
        d={tail}
      />
      <path class="coat" d={outline.body(@stretch)}/>
      <g transform="translate({@stretch} 0) rotate({pose.nod} 48 -138)"><Head/></g>
    </g>
    for index in 0..pose.feet.size by 2 { <Leg pose={pose} index={index}/> }
    <g transform="translate(0 {-pose.rise}) rotate({pose.pitch} 0 {outline.middle})">children()</g>
  </g>
}

view Head() {
  <path class="hair" d={mane}/>
  <path class="coat" d={neck_and_head}/>
  <path class="hair" d="M 92 -224 Q 110 -226 116 -208 Q 102 -212 92 -224 Z"/>
  <path class="blaze" d="M 119 -209 L 146 -189 L 143 -186 Q 128 -194 119 -209 Z"/>
  <circle class="eye" cx="111" cy="-202" r="5"/>
  <circle class="pupil" cx="112.5" cy="-202" r="2.5"/>
  <circle class="pupil" cx="144" cy="-180" r="2"/>
}

view Leg(pose: Pose, index: Int) {
  live leg = outline.leg(pose, index)
  live impact = pose.feet[index].impact

  <g class="leg">
    <path class="coat" d={@leg.outline}/>
    if pose.sore_leg == index { <path class="bandage" d={@leg.shin}/> }
    <g transform="translate({@leg.hoof.text()})">
      <path class="hoof" transform="rotate({@leg.curl})" d="M -5 0 H 5 L 11 13 H -5 Z"/>
      if @impact > 0.0 {
        <path
          class="impact"
          opacity={@impact}
          transform="translate(3 13) scale({1.7 - 0.8 * @impact})"
          d="M -12 -2 l -9 -3 M -10 -8 l -6 -7 M 12 -2 l 9 -3 M 10 -8 l 6 -7"
        />
      }
    </g>
  </g>
}
