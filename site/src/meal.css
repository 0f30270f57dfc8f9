.outline, .bone { fill: none; stroke-linecap: round }
.outline { stroke: var(--ink); stroke-width: 9 }
.bone { stroke: #f3cdb0; stroke-width: 5.5 }
.head { fill: #f3cdb0; stroke: var(--ink); stroke-width: 1.8; stroke-linejoin: round }
