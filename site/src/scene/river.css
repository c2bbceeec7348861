.reach { fill: none; stroke-linecap: round }
.water { stroke: #5cb4d1; transition: stroke-width 0.5s, stroke 0.5s }
.flooded .water { stroke: #3a86ad }
.foam { stroke: #fff; stroke-width: 1.2; stroke-dasharray: 7 33; opacity: 0.6 }
.foam.other { stroke-dasharray: 3 17 }
.flooded .foam { stroke-width: 2.6; opacity: 0.9 }
.tarn { fill: #5cb4d1 }
.glint { stroke: #fff; stroke-width: 1.5; stroke-linecap: round; opacity: 0.7 }

.ford-marker rect { fill: #205f7d }
.ford-marker.unsafe rect { fill: var(--madder) }
.ford-marker text { fill: #fff; font-size: 12px; font-weight: 600; text-anchor: middle }

@media (prefers-reduced-motion: no-preference) {
  .foam { animation: flow 2s infinite linear }
  .flooded .foam { animation-duration: 0.6s }
}

@keyframes flow { to { stroke-dashoffset: -40 } }
