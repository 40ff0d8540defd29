.soil { fill: var(--soil) }
.road { fill: light-dark(#4a4743, #8b8781) }
.sidewalk { fill: light-dark(#b5ab9a, #6c665c) }
.plot { fill: black; opacity: .06 }
.house { fill: light-dark(#dfc7a0, #4d4335) }
.opening { fill: light-dark(#b8966a, #c79f55) }
.boundary { stroke: var(--foreground); stroke-opacity: .45; stroke-dasharray: 10 3 2 3 }

.ruler text { fill: var(--foreground); opacity: .75 }
.ruler line { stroke: var(--foreground); stroke-opacity: .5 }
.depths line { stroke-opacity: .1 }
.positions { text-anchor: middle }
