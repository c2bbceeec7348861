.strength { --tone: var(--amber); font-variant-numeric: tabular-nums }
.is-strong { --tone: var(--leaf) }
.is-small { --tone: var(--faint-ink) }
.state { color: var(--tone); font-weight: 600 }

.track { position: relative; height: 5px; margin: 3px 0.5rem; border-radius: 3px; background: #0000001c }
.track div { height: 100%; border-radius: inherit; background: var(--tone) }
.track::after { content: ""; position: absolute; inset: -2px auto -2px var(--mark); border-left: 2px solid var(--ink) }
