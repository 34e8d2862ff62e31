.deck { display: flex; align-items: end; justify-content: center; gap: 1rem; width: 100% }
.pads { display: flex; gap: 0.5rem }

.pad {
  display: grid;
  place-content: center;
  justify-items: center;
  gap: 0.3rem;
  width: 6.6rem;
  height: 5.2rem;
  padding: 0.2rem;
  border-radius: 1rem;
  background: var(--panel);
  box-shadow: 0 4px 0 #0008;
  color: inherit;
  font-size: 0.82rem;
  font-weight: 600;
  line-height: 1.1;
  text-align: center;
  white-space: normal;
  touch-action: none;
  -webkit-touch-callout: none;
}

.pad :global(svg) { width: 1.6rem; height: 1.6rem }
.pad.held { translate: 0 3px; background: var(--yellow); box-shadow: 0 1px 0 #0008; color: #1d1922 }

.lever {
  display: grid;
  grid-template-columns: 4rem 11rem;
  align-items: center;
  gap: 0.2rem 0.9rem;
  padding: 0.5rem 1rem;
  border-radius: 1rem;
  background: var(--panel);
}

.lever svg { grid-row: span 2; width: 100% }
.lever input { width: 100%; margin: 0; touch-action: none }
.scale { fill: none; stroke: var(--dim); stroke-width: 8; stroke-dasharray: 0.15 0.85 }
.needle { stroke-linecap: round }
.wanted { stroke: var(--yellow); stroke-width: 5 }
.reached { stroke: #fff; stroke-width: 8 }
dl { display: flex; justify-content: space-between; margin: 0 }
dl div:last-child { text-align: end }
dt { color: var(--dim); font-size: 0.78rem }
dd { margin: 0; font-size: 1.1rem; font-weight: 700; font-variant-numeric: tabular-nums }
#tilt { color: var(--yellow) }

/* Thumbs reach the corners of a touch screen. */
@media (pointer: coarse) {
  .deck { justify-content: space-between }
}

/* A low window has little room below the road, and less if the lever needs a row of its own. */
@media (height < 500px), (width < 800px) and (height < 640px) {
  .pad { width: 4.6rem; height: 3.6rem; font-size: 0.72rem }
  .pad :global(svg) { width: 1.2rem; height: 1.2rem }
  .lever { grid-template-columns: 2.6rem minmax(0, 9rem); padding-block: 0.2rem }
  dt { display: none }
  dd { font-size: 0.9rem }
}

@media (width < 800px) {
  .deck { justify-content: space-between; gap: 0.5rem }
}

@media (width < 800px) and (height >= 500px), (width < 560px) {
  .deck { flex-wrap: wrap }
  .pad { width: min(20.5vw, 6.6rem); max-height: 4.6rem }
  .lever { order: -1; grid-template-columns: 3.2rem 1fr; width: 100% }
}
