@import "stet/look";

/* Lapis on warm grays. Red is kept for clashes. */
@palette { color: #1f4e8c; gray: warm }

.water { --service: #1668c9 }
.sewer { --service: #34792e }
.power { --service: #a86400 }
.telephone { --service: #8440bd }
.service-name { white-space: nowrap; font-weight: 500 }
.service-name::before { content: ""; display: inline-block; width: .7em; height: .7em; margin-inline-end: .45em; border-radius: 50%; background: var(--service) }

.me { display: flex; align-items: center; gap: .6rem; color: inherit; text-decoration: none; line-height: 1.2 }
.me small { display: block; color: var(--muted-foreground) }
.fields { display: grid; gap: 1rem; grid-template-columns: repeat(auto-fit, minmax(9rem, 1fr)); align-items: start }

.sign-in { width: 100%; max-width: 24rem; margin-inline: auto }
.signed-out { visibility: hidden }
.sign-in-again { width: 26rem; border: 0; background: none; box-shadow: none }
.sign-in-again[open] { display: grid; gap: 1rem }
.sign-in-again > .row { order: -1 }
.sign-in-again::backdrop { background: var(--background) }
fieldset[name=code] { display: contents }
