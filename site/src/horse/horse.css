.coat { fill: var(--coat) }
.far .coat { fill: var(--far-coat) }
.hair { fill: var(--hair) }
.hoof { fill: var(--hoof) }
.blaze { fill: var(--blaze) }
.eye { fill: var(--eye) }
.pupil { fill: var(--pupil) }
.shadow { fill: #000; opacity: 0.16 }
.bandage { stroke: #fff; stroke-width: 15; stroke-dasharray: 7 1.5 }
.impact { stroke: var(--impact); stroke-width: 2.5; stroke-linecap: round }
