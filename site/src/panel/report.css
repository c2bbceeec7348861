.report { display: grid; grid-template-columns: 1fr 1fr; gap: 0.5rem; padding-block: 0.75rem; text-align: center }
.report .eyebrow { grid-column: 1 / -1; margin-bottom: -0.4rem }
h2 { grid-column: 1 / -1; outline: none; font-size: 1.3rem }
button { min-height: 2.6rem }

.choice { grid-column: 1 / -1; display: grid; gap: 0.4rem; padding: 0.6rem; border-radius: 8px; background: var(--paper) }
.choice p:first-child { font-weight: 600 }

.score { display: grid; align-content: start; font-size: 0.84rem; color: var(--faint-ink) }
.score b { color: var(--ink); font: 700 2.8rem/1 var(--font-heading) }
/* Under a reckoning, one spring's score takes second place. */
.second h2 { font-size: 1.05rem }
.second .score b { font-size: 1.7rem }
.rival b, .worn { color: var(--madder) }

.raised ul { display: grid; grid-template-columns: repeat(4, minmax(0, 1fr)); margin: 0.3rem 0 0; padding: 0 }
.raised p { margin-top: 0.35rem; font-size: 0.84rem }
.raised li { display: grid; align-content: start; margin: 0; font-size: 0.8rem; text-align: center }

.meadows { margin: 0; padding: 0.4rem 0.4rem 0; --row-background: var(--sheet); border: 1px solid var(--rule); border-radius: 12px; background: var(--sheet) }
.meadows :global(th), .meadows :global(td) { padding-inline: 0.5rem }
.meadows :global(th) { font-size: 0.75rem; white-space: normal }
.meadows :global(td) { white-space: nowrap }
