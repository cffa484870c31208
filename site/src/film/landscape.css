.cactus, .fence, .grass { fill: none; stroke-linecap: round }
.cactus { stroke: #9c8158; stroke-width: 14 }
.fence { stroke: #9c8158; stroke-width: 5 }
.grass { stroke: #7c6242; stroke-width: 4 }
