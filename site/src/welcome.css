.welcome { display: flex; flex-flow: row wrap; gap: 2rem 4rem; align-items: center; align-content: center; min-height: 92dvh }
.stack { flex: 1 1 24rem }
h1 { font-size: clamp(1.8rem, 5vw, 2.8rem) }
p { font-size: 1.1rem; color: var(--muted-foreground) }
.row { gap: 1.25rem }
