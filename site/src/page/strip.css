.strip { display: block; width: 100%; height: 76px; border-radius: 6px; background: #0b0806; user-select: none }
path { fill: none }
text { fill: #cdb891; font-size: 11px; font-weight: 600; letter-spacing: 0.1em; text-transform: uppercase }
.sprockets { stroke: #3d2f23; stroke-width: 5; stroke-dasharray: 9 11 }
.curtain { fill: #3b2b1b }
.stretch { fill: #f2836f26; stroke: var(--bad); stroke-width: 2 }
.now { stroke: #fff6e0; stroke-width: 2 }
.horseshoe { stroke: var(--brass); stroke-width: 4; stroke-linecap: round }
.hit { stroke: var(--good) }
.missed { stroke: #63513e; stroke-width: 2 }
.link { stroke: var(--good); stroke-width: 2 }
.tap { fill: #fff6e0 }
.stray { stroke: var(--bad); stroke-width: 2.5; stroke-linecap: round }

@media (max-width: 640px), (max-height: 520px) {
  .strip { height: 56px }
}
