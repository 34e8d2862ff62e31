.dashboard {
  display: grid;
  grid-template-columns: 8.5rem minmax(0, 1fr) 6.5rem auto;
  gap: 1.2rem;
  width: min(100%, 60rem);
  padding: 0.6rem 1.1rem;
  border-radius: 1rem;
  background: var(--panel);
}

.with-eggs { grid-template-columns: 8.5rem minmax(0, 1fr) 3.8rem 6.5rem auto }
.gauge { display: grid; align-content: space-between; font-variant-numeric: tabular-nums }
.clock, .eggs { text-align: end }
small { color: var(--dim); font-size: 0.78rem; font-weight: 500; white-space: nowrap }
strong { font-size: 1.6rem; line-height: 1.15 }
.level { height: 5px; margin-block: 2px; border-radius: 3px; background: #ffffff26 }
.level div { height: 100%; border-radius: inherit; background: var(--yellow) }
.low strong { color: #ff8a66 }
.low .level div { background: #ff8a66 }
.route { display: grid; align-content: space-between }
.buttons { display: grid; align-content: center; margin-inline: -0.4rem }
h1 { margin: 0; font-size: 0.85rem; text-align: center }

@media (width < 600px) {
  .dashboard { grid-template-columns: 1fr 1fr auto; gap: 0.2rem 1rem }
  .buttons { grid-area: 1 / 3 / span 2 }
  .route { grid-area: 2 / span 2 }
  .with-eggs { grid-template-columns: 1fr auto 1fr auto; column-gap: 0.6rem }
  .with-eggs .buttons { grid-column: 4 }
  .with-eggs .route { grid-column: span 3 }
  .eggs { align-content: start }
  #broken { display: none }
}

@media (height < 500px) {
  .dashboard { padding-block: 0.25rem }
  .buttons { grid-auto-flow: column }
  strong { font-size: 1.1rem }
  #laid, #broken, #speed { display: none }
}
