.yak { fill: currentColor; color: #241c19; --delay: 0s }
.coat-1 { color: #3d2b20; --delay: -1.1s }
.coat-2 { color: #1c191b; --delay: -2.3s }
.coat-3 { color: #5c3d26; --delay: -3.2s }
.coat-4 { color: #4a4440; --delay: -4.1s }
.leader { color: #a79c8c }
.calf { color: #f3c98b; stroke: #4a2c12; stroke-width: 2.4; stroke-linejoin: round; paint-order: stroke }

.shadow { fill: #000; stroke: none; opacity: 0.18 }
.legs { stroke: currentColor; stroke-width: 2.6; stroke-linecap: round; transform-origin: 0 -8px }
.muzzle, .coat-2 .tail, .coat-4 .tail { fill: #e4d9c4 }
.horns { fill: none; stroke: #e9dcbc; stroke-width: 1.5; stroke-linecap: round }
.calf .horns { display: none }
.calf .legs { stroke: #4a2c12 }
.head { transform-origin: 9px -14px }
.smoke { fill: none; stroke: #fff; stroke-width: 3; stroke-linecap: round; stroke-dasharray: 9 7; opacity: 0.55 }

@media (prefers-reduced-motion: no-preference) {
  .grazing .head { animation: nibble 5s var(--delay) infinite }
  .walking .legs { animation: stride 0.25s var(--delay) infinite alternate linear }
  .walking .legs.other { animation-direction: alternate-reverse }
  .smoke { animation: rise 2s infinite linear }
}

@keyframes nibble { 15%, 45%, 70% { rotate: 42deg } 30%, 58% { rotate: 32deg } 85% { rotate: 0deg } }
@keyframes stride { from { transform: skewX(-20deg) } to { transform: skewX(20deg) } }
@keyframes rise { to { stroke-dashoffset: -16 } }
