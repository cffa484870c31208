// A strip of film that runs under the screens. Footfalls slide along its top toward a line, and
// taps appear under them. A footfall that the scenery hides is hidden here too.
import ../film/reel { Footfall, Passage }
import ../review/matching { tolerance }
import ../review/punch { Stretch }
import ./projector
import ./studio

// The strip shows this long before and after the line. A narrow window crops it.
const reach = 4200

fn x(time: Int) -> F64 { F64(time) / 5.0 }

// The positions of the times that are in sight.
fn in_sight(times: [Int], now: Int) -> (Int, Int) {
  (
    times.partition_point(time => time < now - reach),
    times.partition_point(time => time < now + reach),
  )
}

pub view Strip() {
  live footfall_times = studio.reel.footfall_times()
  live footfalls = in_sight(@footfall_times, projector.time)
  live taps = in_sight(studio.track.taps, projector.time)

  <svg
    class="strip"
    viewBox="-800 0 1600 76"
    preserveAspectRatio="xMidYMid slice"
    role="img"
    aria-label="Cue marks for the footfalls, with the clops under them"
  >
    <path
      class="sprockets"
      stroke-dashoffset={x(projector.time) % 20.0}
      d="M -800 6 H 800 M -800 70 H 800"
    />
    <g transform="translate({-x(projector.time)} 0)">
      for passage in studio.reel.passages key passage.start { <Heading passage={passage}/> }
      if studio.phase is :punching(punch) { <StretchMark stretch={punch.stretch}/> }
      for i in @footfalls.0..@footfalls.1 {
        footfall = studio.reel.footfalls[i]
        if not is_secret(footfall.at) {
          <Horseshoe footfall={footfall} offset={studio.sync.offsets[i]}/>
        }
      }
      for i in @taps.0..@taps.1 {
        tap = studio.track.taps[i]
        <Tap at={tap} is_stray={studio.sync.is_stray[i] and not is_secret(tap)}/>
      }
    </g>
    <path class="now" d="M 0 0 V 76"/>
  </svg>
}

// While the horse is out of sight, the strip gives away nothing about its hooves.
fn is_secret(time: Int) -> Bool {
  passage = studio.reel.passage_at(time) else return false
  passage.cover is not none and studio.is_on_air and projector.time < passage.end
}

view Heading(passage: Passage) {
  if passage.cover is not none {
    <rect
      class="curtain"
      x={x(passage.start) - 14.0}
      y="12"
      width={x(passage.end - passage.start)}
      height="52"
      rx="6"
    />
  }
  <text x={x(passage.start) - 8.0} y="23">
    if is_secret(passage.start) {
      "Keep going!"
    } else {
      {passage.cover?.label else passage.gait.label}
    }
  </text>
}

// An open end is drawn at the end of the film.
view StretchMark(stretch: Stretch) {
  from = x(stretch.from else 0)
  until = x(stretch.until else studio.reel.length)

  <rect class="stretch" x={from} y="11" width={until - from} height="54" rx="3"/>
}

view Horseshoe(footfall: Footfall, offset: Int?) {
  live is_missed = offset is none and projector.time > footfall.at + tolerance

  <g transform="translate({x(footfall.at)} 37)">
    if offset is some(late) { <path class="link" d="M 0 4 L {x(late)} 20"/> }
    <path
      class="horseshoe"
      class.hit={offset is not none}
      class.missed={@is_missed}
      d="M -4.5 -8 C -12 2 -6 8 0 8 C 6 8 12 2 4.5 -8"
    />
  </g>
}

view Tap(at: Int, is_stray: Bool) {
  if is_stray {
    <path class="stray" d="M {x(at) - 4.0} 53 l 8 8 m 0 -8 l -8 8"/>
  } else {
    <circle class="tap" cx={x(at)} cy="57" r="4.5"/>
  }
}
