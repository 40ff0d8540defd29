.turn { flex: none; width: 1.25rem; font-size: 1.1rem; text-align: center; color: var(--muted-foreground) }
li > div { flex: 1 }
.when { flex: 0 1 auto; display: grid; max-width: 50%; margin: 0; text-align: end }
.danger { color: var(--clash); font-weight: 600 }
