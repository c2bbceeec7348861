.scene { position: relative; overflow: clip; border-radius: 12px; user-select: none }
svg { display: block; width: 100%; max-width: none }

.trail, .footsteps { fill: none; stroke-linecap: round; stroke-linejoin: round }
.trail { stroke: #ecdcb4; stroke-width: 7; opacity: 0.5 }
.footsteps { stroke: #5d4730; stroke-width: 2; stroke-dasharray: 1 7; opacity: 0.7 }

.date { font: 700 1.9rem/1.1 var(--font-heading) }

.calendar {
  position: absolute;
  inset: 0.7rem auto auto 1rem;
  color: #fff;
  text-shadow: 0 1px 6px #12305488;
}
