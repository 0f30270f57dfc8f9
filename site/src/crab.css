path { stroke-linejoin: round }

.shell-plate { fill: var(--shell); stroke: var(--ink); stroke-width: 2 }
.blush { fill: #f3cdb0 }
.hatching { fill: none; stroke: #c29d78; stroke-dasharray: 1.2 3.2 }
.groove { fill: none; stroke: #c29d78; stroke-width: 1.6; stroke-linecap: round }
.feeler { fill: none; stroke: var(--shell); stroke-width: 2; stroke-linecap: round }
.cheek { fill: #f3b9a0 }
.face { fill: none; stroke: var(--ink); stroke-width: 2.4; stroke-linecap: round }
.mouth { fill: #7c2a22 }
