.timetable { margin: 0; padding: 0; list-style: none }
li { display: grid; grid-template-columns: 1fr auto; gap: .25rem 1rem; align-items: center; margin: 0; padding-block: .5rem; border-top: 1px solid var(--border); break-inside: avoid }
.who, .dates { display: grid; gap: .15rem; overflow-wrap: anywhere }
.dates { justify-items: end; text-align: end }
.danger { color: var(--clash); font-weight: 600 }
