.standards { display: grid; gap: 1.5rem; grid-template-columns: repeat(auto-fit, minmax(min(28rem, 100%), 1fr)); align-items: stretch; border: 0; padding: 0; min-width: 0 }

/* Engineers come here to read the figures, so those stay in full ink when they can't be edited. */
.standards:disabled :global(:is(input, label, .input)) { opacity: 1; color: inherit }

/* A phone can't show all the figures at once, so the warning stays in view, under the top bar. */
@media screen { .unsaved { position: sticky; top: 3.25rem; z-index: 1 } }

.gap-chart { display: grid; gap: .6rem; grid-template-columns: auto repeat(4, minmax(0, 1fr)); align-items: baseline }
.gap-chart > :global(.service-name) { grid-column: 1 }
.gap-chart > footer { grid-column: 2 / -1; display: grid; grid-template-columns: subgrid }

@media (max-width: 40rem) {
  .gap-chart { gap: .3rem; font-size: .7rem }
  .gap-chart :global(.service-name)::before { display: none }
}
