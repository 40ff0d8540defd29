.drawing { display: block; width: 100%; background: var(--sky); user-select: none }

.trench { fill: var(--service); fill-opacity: .1; stroke: var(--service); stroke-opacity: .65; stroke-dasharray: 5 4 }
.trench.shored { stroke-dasharray: none; stroke-width: 2 }
.trench.filled-in { fill-opacity: .04; stroke-opacity: .25 }
.trench.selected { fill-opacity: .24; stroke-opacity: 1; stroke-width: 2 }
.trench.crowded:not(.uncovering) { stroke: var(--foreground); stroke-opacity: 1; stroke-width: var(--dot, 4px); stroke-dasharray: 0 calc(2 * var(--dot, 4px)); stroke-linecap: round }
.trench.uncovering { fill: var(--clash); stroke: var(--clash); stroke-opacity: 1; stroke-width: 1.75 }

.gap-ring { fill: var(--background); fill-opacity: .22; stroke: var(--service); stroke-width: 1.5; stroke-dasharray: .1 4; stroke-linecap: round }
.too-close { stroke: var(--clash); stroke-width: 3.5; stroke-linecap: round }
.open-together { stroke: var(--clash); stroke-width: 12; stroke-linecap: square }

.drawing :is(.pipe, .label) { cursor: pointer }
.bore { fill: var(--background); stroke: var(--service); stroke-width: 2.5 }
.laid .bore { fill: var(--service) }
.halo { fill: transparent }
.marked .halo { fill: var(--clash); fill-opacity: .25; stroke: var(--clash); stroke-width: 1.5 }

.thumbnail { --dot: 9px }
.thumbnail .trench { stroke-width: 3; stroke-dasharray: none }
.thumbnail .bore { stroke-width: 8 }
.thumbnail .marked .halo { stroke-width: 12; stroke-opacity: .6 }
.thumbnail .too-close { stroke-width: 8 }
.thumbnail .open-together { stroke-width: 20 }

.label { text-anchor: middle }
.label:focus { outline: none }
.label:focus-visible rect { outline: 2px solid var(--ring); outline-offset: 3px }
.leader { fill: none; stroke: var(--service); stroke-opacity: .6; vector-effect: non-scaling-stroke }
.label rect { fill: var(--service) }
.label.selected rect { stroke: var(--service); stroke-opacity: .35; stroke-width: 7 }
.label .name { fill: var(--background); font-size: 14px; font-weight: 700 }
.label .across { fill: var(--foreground); stroke: var(--sky); stroke-width: 4; stroke-linejoin: round; paint-order: stroke; font-size: 12px }

.legend { --dot: 2.5px; --service: var(--muted-foreground); display: flex; flex-wrap: wrap; gap: .25rem 1.25rem; margin: 0; padding: .5rem 1rem; list-style: none; font-size: .8rem; color: var(--muted-foreground) }
.legend li { display: flex; align-items: center; gap: .35rem; margin: 0 }
.legend .hint { margin-inline-start: auto; color: var(--primary-text); font-weight: 600 }
.legend svg { height: 1.1rem }
.legend .open-together { stroke-width: 5 }

@media (width <= 40rem) {
  .legend { gap: .15rem .75rem; font-size: .72rem }
}
