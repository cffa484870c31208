// The desert behind the horse. Each layer is a tile that repeats, and the farther ones slide less.
import ./camera

const tile = 1400.0

const mesas = """
  M 0 380 V 335 L 50 322 L 78 262 L 84 226 L 190 222 L 198 266 L 236 318 L 330 338 L 420 334
  L 452 300 L 458 204 L 472 200 L 478 290 L 492 292 L 496 236 L 540 232 L 548 298 L 600 336
  L 760 344 L 830 326 L 860 282 L 866 258 L 1080 252 L 1090 286 L 1140 330 L 1250 340 L 1280 306
  L 1284 270 L 1304 268 L 1310 310 L 1350 332 L 1401 335 V 380 Z
  """

const hills = """
  M 0 400 V 366 Q 140 338 300 362 T 620 360 T 900 356 T 1160 364 T 1401 366 V 400 Z
  """

const clouds = """
  M 90 110 q 10 -24 38 -18 q 20 -26 52 -8 q 34 -6 44 26 z M 620 72 q 14 -20 40 -14 q 26 -22 56 -2
  q 40 -4 54 16 z M 1040 140 q 12 -18 34 -12 q 24 -22 50 -2 q 26 -2 34 14 z
  """

pub view Landscape(pan: F64) {
  <rect width={camera.width} height={camera.height} fill="url(#sky)"/>
  <defs>
    <linearGradient id="sky" x2="0" y2="1">
      <stop offset="0" stop-color="#b99f72"/>
      <stop offset="0.65" stop-color="#f6e9c8"/>
    </linearGradient>
  </defs>
  <circle cx="660" cy="170" r="88" fill="#fbf2d9" opacity="0.35"/>
  <circle cx="660" cy="170" r="54" fill="#fdf7e4"/>
  <Layer shift={pan * 0.03}><path d={clouds} fill="#f1e3c0"/></Layer>
  <Layer shift={pan * 0.08}><path d={mesas} fill="#c7ab7e"/></Layer>
  <Layer shift={pan * 0.2}><path d={hills} fill="#bda070"/></Layer>
  <rect y="385" width={camera.width} height="140" fill="#e0c997"/>
  <Layer shift={pan * 0.55}>
    <Cactus x={110.0} size={1.0}/>
    <Cactus x={690.0} size={0.7}/>
    <Cactus x={760.0} size={1.15}/>
    <path
      class="fence"
      d="M 980 396 v -38 m 70 38 v -41 m 70 41 v -37 M 968 368 l 166 -2 M 968 382 l 166 1"
    />
  </Layer>
  <Layer shift={pan}>
    for i in 0..20 {
      <ellipse
        cx={i * 70 + i * i * 13 % 50}
        cy={418 + i * 37 % 76}
        rx={4 + i * 7 % 16}
        ry="2"
        fill="#b3966a"
      />
    }
  </Layer>
  <Layer shift={pan * 1.4}>
    <path
      d="M 0 526 V 508 Q 180 494 360 508 T 720 506 T 1060 508 T 1401 508 V 526 Z"
      fill="#7c6242"
    />
    for x in [150, 520, 590, 1130] {
      <path class="grass" d="M {x} 512 l -16 -22 m 16 22 l -5 -32 m 5 32 l 7 -29 m -7 29 l 19 -18"/>
    }
  </Layer>
}

view Layer(shift: F64, children: view()) {
  <g transform="translate({(-shift.floor_mod(tile)).to_fixed(1)} 0)">
    children()
    <g transform="translate({tile} 0)">children()</g>
  </g>
}

view Cactus(x: F64, size: F64) {
  <path
    class="cactus"
    transform="translate({x} 392) scale({size})"
    d="M 0 0 V -104 M 0 -42 H -14 Q -24 -42 -24 -54 V -74 M 0 -56 H 14 Q 24 -56 24 -66 V -90"
  />
}
