// Draws what the listener has imagined, standing on the origin.
import ../horse/horse { Horse }
import ./listener { Daydream }
import ./motion { pose_at }

pub view Creature(dream: Daydream, time: Int) {
  live pose = pose_at(dream.horse, time)

  <g class="creature" data-species={dream.species().name}>
    if dream.second_horse is some(second) {
      <g class="gray" transform="translate(-95 -22) scale(0.94)">
        <Horse pose={pose_at(second, time)}/>
      </g>
    }
    match dream.species() {
      :giant => {
        // Each step shakes the ground.
        shake = 7.0 * @pose.feet.sum(foot => foot.impact)
        <g transform="translate(-10 {shake}) scale(1.6)"><Horse pose={@pose}/></g>
        <Cottage/>
      }
      :pair => <g transform="translate(75 6)"><Horse pose={@pose}/></g>
      :drunk => <Horse pose={@pose}><Hiccups time={time}/></Horse>
      :unsure => <Horse pose={@pose}><text class="query" x="-24" y="-186">"?"</text></Horse>
      else => <Horse pose={@pose}/>
    }
  </g>
}

// It's there for scale.
view Cottage() {
  <g transform="translate(196 4)">
    <path d="M -22 0 V -28 H 22 V 0 Z" fill="#fffaf0"/>
    <path
      d="M -29 -26 L 0 -50 L 11 -41 V -50 H 18 V -35 L 29 -26 Z M -5 0 V -17 H 5 V 0 Z"
      fill="#c2452d"
    />
  </g>
}

view Hiccups(time: Int) {
  for bubble in 0..3 {
    age = F64((time + bubble * 500) % 1500) / 1500.0
    <circle
      class="hiccup"
      cx={160.0 + 24.0 * age}
      cy={-170.0 - 90.0 * age}
      r={4.0 + 9.0 * age}
      opacity={1.0 - age}
    />
  }
  <path d="M -26 -160 v -32 q 0 -8 7 -11 v -14 h 8 v 14 q 7 3 7 11 v 34 z" fill="#2f7d4f"/>
  <rect x="-26" y="-186" width="22" height="15" fill="#fff3d0"/>
}
