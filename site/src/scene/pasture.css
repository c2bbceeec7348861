.pasture { transition: opacity 1.5s }
.buried { opacity: 0.4 }
.bank { fill: #2c3550; opacity: 0.2 }
.turf { stroke: transparent; stroke-width: 3; transition: fill 1.5s linear, stroke 0.6s }
.best .turf { stroke: var(--gold) }
.scars { stroke: #86633f; stroke-width: 7; stroke-linecap: round; opacity: 0.8 }
.drift { fill: #fff; transition: scale 1.5s linear }
.tufts { fill: none; stroke-width: 1.2; stroke-linecap: round }

.flowers { stroke: #fff4a8; stroke-width: 3.5; stroke-linecap: round; opacity: 0; transition: opacity 2s }
.flowers.open { opacity: 1 }
.poppy .flowers { stroke: #4f7df0 }
.birch .flowers, .sky .flowers { stroke: #ffb3d4 }

.signpost rect { fill: var(--ink); opacity: 0.72 }
.signpost text { fill: var(--sheet); font-size: 12.5px; font-weight: 600; text-anchor: middle }
.signpost.best rect { fill: var(--gold); opacity: 1 }
.signpost.best text { fill: var(--ink) }
