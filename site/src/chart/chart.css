.chart { align-self: start; padding-block: 0.55rem 0.4rem }
h2 { font-size: 1.1rem }

.legend { display: flex; gap: 0.9rem; color: var(--faint-ink); font-size: 0.75rem }
.legend span::before { content: ""; display: inline-block; width: 1.1rem; margin-right: 0.3rem; vertical-align: middle }
.key-best::before { border-top: 7px solid var(--gold) }
.key-herd::before { border-top: 3px solid var(--ink) }
.key-rival::before { border-top: 2px dashed var(--madder) }

.plot { display: grid; grid-template-columns: auto minmax(0, 1fr); gap: 3px 0.5rem; margin-top: 0.3rem; color: var(--faint-ink); font-size: 0.7rem; line-height: 1 }
.names { display: grid; align-items: center; text-align: right }
.months { position: relative; grid-column: 2; height: 1.1em }
.months span { position: absolute }

svg { display: block; width: 100%; border-radius: 3px; background: #f1eadb }
.route { height: 112px }
.meals { height: 24px }
rect { shape-rendering: crispEdges }
polyline, .grid { fill: none; stroke-linejoin: round; vector-effect: non-scaling-stroke }
.grid { stroke: var(--sheet) }
.best-line { stroke: var(--gold); stroke-width: 7 }
.herd-line { stroke: var(--ink); stroke-width: 2.5 }
.rival-line { stroke: var(--madder); stroke-width: 2; stroke-dasharray: 4 3 }
.best-meals { fill: var(--gold) }
.herd-meals { fill: #55483d }

.milk { display: grid; gap: 1px; font-size: 0.65rem }
.milk div { padding: 0 0.25rem; border-radius: 3px; background: #f3dfae; color: var(--ink); line-height: 11px }
.milk .is-strong { background: var(--leaf); color: #fff }
.milk .is-small { background: #dcd6cb }
