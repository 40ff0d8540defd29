.clashes { display: grid; gap: .6rem; margin: 0; padding: 0; list-style: none }
li { --tone: var(--clash); display: flex; align-items: start; gap: .75rem; margin: 0; padding: .8rem 1rem; border: 1px solid color-mix(in srgb, var(--tone) 30%, var(--border)); border-radius: var(--radius); background: var(--card); break-inside: avoid }
li.built { --tone: var(--muted-foreground) }
li > :global(svg) { flex: none; margin-top: .2rem; color: var(--tone) }
li > div { flex: 1; display: grid; gap: .3rem; min-width: 0 }
h3 { margin: 0; font-size: .95rem; color: var(--tone) }
p { margin: 0 }
.row { gap: .25rem 1rem; font-size: .82rem; color: var(--muted-foreground) }
