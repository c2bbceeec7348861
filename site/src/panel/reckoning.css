.reckoning { display: grid; grid-template-columns: 1fr 1fr; gap: 0.3rem 0.5rem; text-align: center }
.eyebrow, h2, .cheer, .tallies, .note { grid-column: 1 / -1 }
h2 { outline: none; font-size: 1.45rem }
.cheer { font: italic 1rem/1.3 var(--font-heading) }
.note { color: var(--faint-ink); font-size: 0.84rem }

.count { display: grid; align-content: start; color: var(--faint-ink); font-size: 0.84rem }
.count b { color: var(--ink); font: 700 2.8rem/1 var(--font-heading) }
.hers b { color: var(--madder) }

.tallies { margin: 0; --row-background: transparent }
.tallies :global(th), .tallies :global(td) { height: auto; padding: 0.1rem 0.5rem; font-size: 0.8rem; white-space: nowrap }
.tallies :global(tbody tr:nth-last-child(-n + 2) > *) { font-weight: 700 }

.won { border-color: var(--gold); background: linear-gradient(#ffdf85, var(--sheet) 11rem); box-shadow: 0 0 0 2px var(--gold) }
