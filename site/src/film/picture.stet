// Draws one frame of the film.
import ../horse/horse { Horse }
import ./camera
import ./covers { Scenery }
import ./landscape { Landscape }
import ./performance { pose_at }
import ./reel { Reel }

const hat = """
  M -22 -238 Q -14 -231 -6 -234 L -4 -250 Q 5 -245 13 -251 L 16 -234 Q 25 -232 32 -240
  Q 30 -226 5 -226 Q -20 -226 -22 -238 Z
  """

pub view Picture(reel: Reel, time: Int) {
  live pan = camera.pan(reel, time)
  live action_shown = reel.caption_at(time)

  <svg
    viewBox="0 0 {camera.width} {camera.height}"
    role="img"
    aria-label="The film: {@action_shown}"
  >
    <Landscape pan={@pan}/>
    <g class="star" transform="translate({camera.horse_x(reel, time).to_fixed(1)} 452)">
      <Horse pose={pose_at(reel, time)}><Rider/></Horse>
    </g>
    for passage in reel.passages key passage.start {
      cover = passage.cover else continue
      <Scenery cover={cover} span={camera.cover_span(reel, passage)} pan={@pan}/>
    }
  </svg>
}

view Rider() {
  <g class="rider">
    <path class="blanket" d="M -30 -162 Q 0 -152 30 -167 L 28 -128 Q 0 -122 -28 -128 Z"/>
    <path d="M -20 -170 Q -16 -152 6 -152 Q 22 -156 27 -175 L 20 -174 Q 6 -158 -20 -170 Z"/>
    <path d="M -12 -160 C -16 -185 -14 -205 -6 -214 L 12 -214 C 19 -200 16 -180 12 -160 Z"/>
    <path class="limb" stroke-width="15" d="M 0 -162 L 22 -138"/>
    <path class="limb" stroke-width="10" d="M 24 -136 L 18 -104 L 29 -100"/>
    <path class="limb" stroke-width="8" d="M 5 -206 L 14 -183 L 38 -182"/>
    <path d="M -4 -215 L -24 -220 L -17 -213 L -25 -206 Z"/>
    <circle cx="5" cy="-224" r="10"/>
    <path d={hat}/>
  </g>
}
