.menu {
  display: grid;
  gap: 0.9rem;
  width: min(25rem, 100vw - 1.5rem);
  border: 0;
  border-radius: 1.2rem;
  background: #1d1922;
  color: #fffaf0;
}

/* Where there is room, it stays clear of the road, so that the player can see what went wrong. */
@media (height >= 700px) {
  .menu { max-height: calc(100dvh - 8.5rem); margin-top: 8rem }
}

.menu::backdrop { background: #1d192255; backdrop-filter: none }

h2 {
  display: flex;
  align-items: center;
  justify-content: space-between;
  margin: 0;
  font-size: 1.8rem;
  font-style: italic;
  font-weight: 900;
}

p { margin: 0; color: var(--dim) }
.receipt { display: grid; gap: 0.6rem; margin: 0 }
.receipt div { display: flex; align-items: baseline; justify-content: space-between; gap: 1rem }
dt { color: inherit; font-size: 1rem }
dt small { display: block; color: var(--dim) }
dd { margin: 0; font-size: 1.15rem; font-weight: 700; font-variant-numeric: tabular-nums }
.total { padding-top: 0.4rem; border-top: 2px dashed #ffffff38 }
.total dt { font-weight: 700 }
.total dd { color: var(--yellow); font-size: 2.2rem; line-height: 1.1 }
.choices { display: grid; grid-template-columns: 1fr 1fr; gap: 0.5rem }
.choices button { height: auto; min-height: 2.6rem; line-height: 1.1; white-space: normal }
.choices .primary, .choices .wide { grid-column: span 2 }

@media (width < 360px) {
  .menu { padding-inline: 0.8rem }
  .choices button { padding-inline: 0.4rem }
}

/* On a phone that's on its side, the buttons go beside the words. */
@media (height < 500px) and (width >= 600px) {
  .menu { grid-template-columns: 1fr 1fr; gap: 0.6rem 1.5rem; width: 42rem; padding: 1rem 1.3rem }
  .choices { grid-area: 1 / 2 / span 3; align-content: center }
}
