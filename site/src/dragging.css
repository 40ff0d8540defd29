.handle { cursor: move; outline: none; fill: var(--foreground) }
.handle circle { fill-opacity: 0 }
.handle:is(:hover, :focus-visible) circle { fill-opacity: .07 }
.handle:focus-visible circle { stroke: var(--ring); stroke-width: 2 }
