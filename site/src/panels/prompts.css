.callout { flex: 1; min-height: 0; padding-top: max(14vh - 3rem, 0rem); text-align: center }
.dare { margin: 0 0 0.8rem; padding: 0.6rem 1rem; border-radius: 1rem; background: var(--panel) }
.callout button { height: auto; padding: 0.8rem 1.6rem; border-radius: 1rem; font-size: 1.25rem }
.callout :global(button + button) { margin: 0.4rem }

.countdown {
  margin: 0;
  font-size: min(7rem, 20vh);
  font-style: italic;
  font-weight: 900;
  line-height: 1;
  text-shadow: 0 5px 0 #1d1922;
}

.coach {
  display: flex;
  align-items: center;
  gap: 0.6rem;
  margin: 0;
  padding: 0.45rem 1rem;
  border-radius: 1rem;
  background: #fffaf0;
  color: #1d1922;
  font-weight: 600;
  line-height: 1.25;
}

.coach :global(svg) { flex: none; color: #b36b00 }

@media (width < 600px), (height < 500px) {
  .coach { padding-block: 0.25rem; font-size: 0.82rem }
}

/* On a small phone, three buttons, or two and a dare, only just fit above the foreman. */
@media (width < 600px) and (height < 640px) {
  .callout { padding-top: 0 }
  .dare { margin-bottom: 0.4rem; padding-block: 0.3rem }
  .callout :global(button + button) { margin-block: 0.2rem }
}

@media (prefers-reduced-motion: no-preference) {
  .countdown { animation: land 0.25s ease-out }
}

@keyframes land {
  from { scale: 1.6; opacity: 0 }
}
