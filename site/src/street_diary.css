form { max-width: 46rem }
.diary { display: grid; gap: .5rem; padding: 0; list-style: none }
li { display: flex; align-items: center; gap: .75rem; margin: 0 }
p { margin: 0; min-width: 0; overflow-wrap: anywhere }
.note { padding: .5rem .75rem; border-radius: var(--radius); background: var(--selected) }
.note b { display: block }
small { flex: none; margin-inline-start: auto }
