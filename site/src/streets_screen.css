.street-search { max-width: 22rem; margin-top: 2rem }
.alert + :global(*) { margin-top: 1.5rem }
.leavers { max-width: 44rem; margin-bottom: 2rem }
.street-cards { display: grid; gap: 1.25rem; grid-template-columns: repeat(auto-fill, minmax(min(19rem, 100%), 1fr)); padding: 0; list-style: none }
.street-cards li { display: grid; margin: 0 }
.plate { color: inherit; text-decoration: none }
.plate:hover { border-color: var(--primary-text) }
.caption { display: grid; grid-template-columns: 1fr auto; gap: .2rem .75rem; align-items: baseline; padding: .8rem 1rem }
.caption small { grid-column: 1 / -1 }
