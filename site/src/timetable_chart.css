.timetable { margin: 0; padding: 0; list-style: none }
.timetable li, .axis { display: grid; grid-template: "who track dates" / 13rem 1fr 13rem; gap: 0 1rem; align-items: center; margin: 0 }
.timetable li { border-top: 1px solid var(--border); break-inside: avoid }
.who, .dates { display: grid; gap: .15rem; padding-block: .5rem; overflow-wrap: anywhere }
.who { grid-area: who }
.dates { grid-area: dates; justify-items: end; text-align: end }
.danger { color: var(--clash); font-weight: 600 }

.axis { margin-top: 1rem; break-after: avoid }
.track { grid-area: track; align-self: stretch; position: relative; display: flex; min-height: 2.5rem }
.column { flex: 1; min-width: 0; border-inline-start: 1px solid var(--border) }
.axis .column { padding-inline-start: .2rem; font-size: 12px; line-height: 1.25; white-space: nowrap; color: var(--muted-foreground) }
.axis .column span { display: block }

.bar, .today { box-sizing: border-box; print-color-adjust: exact }
.track :is(.bar, .today) { position: absolute; min-width: 4px }
.bar { top: calc(50% - .45rem); height: .9rem; border: 2px solid var(--service); border-radius: 2px; background: var(--service) }
.bar:has(+ .proposed) { top: calc(50% - 1rem) }
.bar.proposed { top: calc(50% + .1rem); background: var(--background) }
.today { inset-block: 0; border-inline-start: 2px solid var(--foreground); background: color-mix(in srgb, var(--foreground) 8%, transparent) }

.key { --service: var(--muted-foreground); display: flex; flex-wrap: wrap; gap: .25rem 1.25rem; margin: 0; padding: 0; list-style: none; font-size: .85rem; color: var(--muted-foreground) }
.key li { display: flex; align-items: center; gap: .35rem; margin: 0 }
.key .bar { width: 1.4rem }
.key .today { width: .6rem; height: 1.1rem }

@media print { .timetable li, .axis { grid-template-columns: 9rem 1fr 10.5rem } }

/* The bars get the whole width, under each line's words. */
@media screen and (width <= 52rem) {
  .timetable li { grid-template: "who dates" "track track" / 1fr 1fr; align-items: start }
  .axis { grid-template: "track" / 1fr }
}
