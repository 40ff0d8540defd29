@import "stet/look";

/* Lapis on warm grays. Red is kept for clashes. */
@palette { color: #1f4e8c; gray: warm }

:root { --clash: light-dark(#d11f1f, #ff6b63); --sky: light-dark(#f2f7fb, #161b22) }
.sand { --soil: light-dark(#f6e8c6, #352e20) }
.gravel { --soil: light-dark(#ebdfcb, #2f2a24) }
.rock { --soil: light-dark(#e8e5dc, #2b2b29) }
.water { --service: light-dark(#1668c9, #6cb0ff) }
.sewer { --service: light-dark(#34792e, #7cc873) }
.power { --service: light-dark(#a86400, #f0b33f) }
.telephone { --service: light-dark(#8440bd, #c79af0) }

/* The frame round a drawing and what goes with it. */
.plate { margin-inline: 0; border: 1px solid var(--border); border-radius: var(--radius); overflow: hidden; background: var(--card); break-inside: avoid }

/* The zoom buttons go above the ruler, or on a phone, under the drawing. */
@media (width > 40rem) { .plate div:has(> button[aria-label="Zoom in"]) { bottom: 2.5rem } }
@media (width <= 40rem) { .drawing:not(.thumbnail) { margin-bottom: 3.25rem } }

.halves { --column-width: 22rem }
.open-count { padding: 0 .4rem; border-radius: 1rem; background: var(--clash); color: var(--background); font-weight: 700 }

.trouble { display: flex; gap: 1.5rem; align-items: start }
.trouble > :first-child { flex: 2 }
.trouble > figure { flex: 1; margin: 0 }

.line-panel { position: relative; display: grid; gap: .75rem; padding: 1rem 3.25rem 1rem 1rem; border-top: 1px solid var(--border) }
.line-panel h2 .tag { vertical-align: .1em }
.line-panel .close { position: absolute; inset: .9rem .6rem auto auto }
.measures { gap: .75rem 2rem }
.figures { display: flex; flex-wrap: wrap; gap: .75rem 2rem; margin: 0 }
.figures dt { font-size: .8rem; font-weight: 400; color: var(--muted-foreground) }
.figures dd { margin: 0; font-size: 1.05rem; font-weight: 600; font-variant-numeric: tabular-nums }

.tag { display: inline-block; flex: none; min-width: 1.9rem; padding: .05rem .3rem; border-radius: .3rem; background: var(--service); color: var(--background); font-size: .78rem; font-weight: 700; text-align: center; print-color-adjust: exact }
.shoring { display: block }
.line-link { color: inherit; text-decoration: none }
.line-link .tag { margin-inline-end: .2rem }
.line-link:hover bdi { text-decoration: underline }
.service-name { white-space: nowrap; font-weight: 500 }
.service-name::before { content: ""; display: inline-block; width: .7em; height: .7em; margin-inline-end: .45em; border-radius: 50%; background: var(--service) }

.me { display: flex; align-items: center; gap: .6rem; color: inherit; text-decoration: none; line-height: 1.2 }
.me small { display: block; color: var(--muted-foreground) }
form.full-width { max-width: none }
.fields { display: grid; gap: 1rem; grid-template-columns: repeat(auto-fit, minmax(9rem, 1fr)); align-items: start }

.sign-in { width: 100%; max-width: 24rem; margin-inline: auto }
.signed-out { visibility: hidden }
.sign-in-again { width: 26rem; border: 0; background: none; box-shadow: none }
.sign-in-again[open] { display: grid; gap: 1rem }
.sign-in-again > .row { order: -1 }
.sign-in-again::backdrop { background: var(--background) }
fieldset[name=code] { display: contents }

@media print {
  .screen-only, header :is(button, .button), .plate :is(button, .button) { display: none !important }

  /* A table of lines only fits the paper if its headings and marks wrap, and its columns are close. */
  table :is(th, td, th *, .badge) { min-width: 0 !important; white-space: normal !important }
  table :is(th, td) { padding-inline: .375rem !important }
}
