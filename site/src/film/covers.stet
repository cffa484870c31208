// The scenery that the horse goes behind. Each piece is drawn 1000 wide with its foot at y = 0, and
// is stretched to fit. All of it is solid to well above the rider's hat.
import ./camera { Span }
import ./reel { Cover }

const boulder = """
  M -60 0 L -24 -70 L -8 -250 L 60 -318 L 250 -352 L 420 -336 L 560 -384 L 800 -360 L 950 -312
  L 1008 -240 L 1026 -90 L 1070 0 Z
  """

pub view Scenery(cover: Cover, span: Span, pan: F64) {
  <g
    class="cover"
    data-cover={cover.name}
    transform="translate({(span.left - pan).to_fixed(1)} 484) scale({span.width / 1000.0} 1)"
  >
    <ellipse class="shade" cx="500" rx="570" ry="10"/>
    match cover {
      :rock => <Rock/>
      :barn => <Barn/>
      :saloon => <Saloon/>
      :train => <Train/>
    }
  </g>
}

view Rock() {
  <path class="wall" d={boulder}/>
  <path
    class="dark"
    d="M 560 -384 L 800 -360 L 950 -312 L 1008 -240 L 1026 -90 L 1070 0 H 700 L 760 -150 L 660 -250 Z"
  />
  <path
    class="pale"
    d="M 60 -318 L 250 -352 L 420 -336 L 300 -290 L 130 -270 L 10 -200 L -8 -250 Z"
  />
  <path
    class="seam"
    d="M 420 -336 L 380 -220 L 450 -140 L 420 -50 M 380 -220 L 220 -170 M 60 -100 L 200 -80"
  />
}

view Barn() {
  <path class="wall" d="M 0 0 V -310 L 170 -410 L 500 -462 L 830 -410 L 1000 -310 V 0 Z"/>
  for x in 40..1000 by 40 { <path class="seam" d="M {x} 0 V -310"/> }
  <path class="roof" d="M -26 -296 L 170 -410 L 500 -462 L 830 -410 L 1026 -296"/>
  <rect class="dark" x="450" y="-420" width="100" height="80"/>
  <rect class="dark" x="320" y="-240" width="360" height="240"/>
  <path
    class="trim"
    d="M 320 0 V -240 H 680 V 0 M 500 0 V -240 L 320 0 M 500 -240 L 680 0 M 320 -240 L 500 0 L 680 -240"
  />
  <WindowFrame x={110} y={-210}/>
  <WindowFrame x={790} y={-210}/>
}

view Saloon() {
  <path
    class="wall"
    d="M 0 0 V -340 H 200 V -400 H 380 Q 500 -450 620 -400 H 800 V -340 H 1000 V 0 Z"
  />
  for y in 30..340 by 30 { <path class="seam" d="M 0 {-y} H 1000"/> }
  <rect class="pale" x="230" y="-372" width="540" height="96"/>
  <text x="500" y="-298" font-size="76" textLength="470">"SALOON"</text>
  <path class="dark" d="M -24 -208 L 0 -246 H 1000 L 1024 -208 Z M 420 0 V -186 H 580 V 0 Z"/>
  <path
    class="pale"
    d="M 424 -150 Q 470 -150 496 -122 V -52 H 424 Z M 576 -150 Q 530 -150 504 -122 V -52 H 576 Z"
  />
  <WindowFrame x={160} y={-170}/>
  <WindowFrame x={740} y={-170}/>
  <path class="roof" d="M 14 0 V -208 M 340 0 V -208 M 660 0 V -208 M 986 0 V -208"/>
}

// The cars stand on an embankment, or the hooves would show between their wheels.
view Train() {
  <path class="pale" d="M -22 0 L 0 -92 H 1000 L 1022 0 Z"/>
  <rect class="dark" y="-330" width="1000" height="240"/>
  for car, name in ["CATTLE", "U.S. MAIL", "COCONUTS", "DYNAMITE"] key car {
    <g transform="translate({car * 250} 0)">
      <rect class="wall" x="5" y="-340" width="240" height="200"/>
      for x in 20..245 by 15 { <path class="seam" d="M {x} -140 V -340"/> }
      <rect class="dark" y="-354" width="250" height="16"/>
      <rect class="pale" x="55" y="-280" width="140" height="64"/>
      <text x="125" y="-235" font-size="34" textLength="120" lengthAdjust="spacingAndGlyphs">
        {name}
      </text>
      for x in [40, 76, 174, 210] { <ellipse class="wheel" cx={x} cy="-120" rx="14" ry="24"/> }
    </g>
  }
  <path class="trim" d="M 0 -90 H 1000"/>
}

view WindowFrame(x: Int, y: Int) {
  <rect class="dark" x={x} y={y} width="100" height="100"/>
  <path class="trim" d="M {x} {y} h 100 v 100 h -100 z m 50 0 v 100 m -50 -50 h 100"/>
}
