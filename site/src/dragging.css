.handle { cursor: move; fill: var(--foreground) }
.handle circle { fill-opacity: 0 }
.handle:is(:hover, :focus-visible) circle { fill-opacity: .07 }
