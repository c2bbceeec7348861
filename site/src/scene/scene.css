.scene { position: relative; overflow: clip; border-radius: 12px; user-select: none }
svg { display: block; width: 100%; max-width: none }

.trail, .footsteps { fill: none; stroke-linecap: round; stroke-linejoin: round }
.trail { stroke: #ecdcb4; stroke-width: 7; opacity: 0.5 }
.footsteps { stroke: #5d4730; stroke-width: 2; stroke-dasharray: 1 7; opacity: 0.7 }

.date { font: 700 1.9rem/1.1 var(--font-heading) }

.calendar {
  position: absolute;
  inset: 0.7rem auto auto 1rem;
  color: #fff;
  text-shadow: 0 1px 6px #12305488;
}

@media (width < 640px), (height < 500px) and (width < 800px) {
  svg { width: calc(100% * 1000 / 625); translate: var(--pan); transition: translate var(--slide-time); --slide-time: 1.2s }

  /* The peak slides under the corner, so the date goes above the picture. */
  .scene { display: flex; flex-direction: column-reverse }
  .date { grid-row: span 2; font-size: 1.4rem; text-align: left }
  .year { overflow: clip; white-space: nowrap; text-overflow: ellipsis }

  .calendar {
    position: static;
    display: grid;
    grid-template: 1.1rem 1.1rem / auto minmax(0, 1fr);
    align-items: center;
    padding: 0.3rem 0.6rem;
    background: var(--ink);
    font-size: 0.8rem;
    text-align: right;
    text-shadow: none;
  }
}
