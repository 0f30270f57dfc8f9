.ray { fill: #bfeadd; fill-opacity: 0.04 }
.snow { fill: var(--shell); fill-opacity: 0.28 }
.far-hills { fill: #0b2d3a }

.rock, .mussel, .plume, .tube { stroke: var(--ink); stroke-width: 2; stroke-linejoin: round }
.rock { fill: #85704f }
.low-ground { fill: #4f4c3e }
.strata { fill: none; stroke: #4f422f; stroke-width: 10; stroke-dasharray: 1.4 4.5 }
.seep { fill: #123640; stroke: #d8c38e; stroke-width: 5 }

.mussel { fill: #303a58 }
.sheen { fill: none; stroke: #8fa3c4; stroke-width: 2; stroke-linecap: round }
.plume { fill: #b93a28 }
.tube { fill: #c9bd9c }
.tube-rings { fill: none; stroke: #857a5e; stroke-width: 9; stroke-dasharray: 1.2 10 }
