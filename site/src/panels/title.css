header { flex: 1; padding-top: max(6vh - 1rem, 0rem); text-align: center }

h1 {
  margin: 0;
  font-size: clamp(2rem, min(7.5vw, 12vh), 6rem);
  font-style: italic;
  font-weight: 900;
  letter-spacing: -0.02em;
  line-height: 1.1;
  text-transform: uppercase;
}

h1 span { display: inline-block; padding: 0 0.3em; border-radius: 0.15em; rotate: -2deg }
h1 span:first-child { background: var(--yellow); color: #1d1922 }
h1 span:last-child { background: #1d1922 }

p {
  max-width: 39rem;
  margin: 1.2rem auto 0;
  padding: 0.5rem 1.1rem;
  border-radius: 0.8rem;
  background: #fffaf0e8;
  color: #1d1922;
  font-size: 1.08rem;
  font-weight: 500;
  line-height: 1.35;
}

header :global(button) { margin: 0.6rem 0.2rem 0 }

nav {
  display: grid;
  grid-auto-columns: minmax(10.5rem, 13.5rem);
  grid-auto-flow: column;
  flex: none;
  gap: 0.7rem;
  max-width: 100%;
  padding: 0.5rem 0.5rem max(4vh - 1rem, 0.5rem);
  overflow-x: auto;
}

.course {
  display: flex;
  flex-direction: column;
  align-items: stretch;
  gap: 0.15rem;
  height: auto;
  padding: 0.9rem 1rem;
  border-radius: 1rem;
  background: var(--panel);
  color: inherit;
  text-align: start;
  white-space: normal;
  transition: translate 0.12s;
}

.course:hover { translate: 0 -4px }
strong { font-size: 1.15rem }
small, .pitch { color: inherit; opacity: 0.8 }
.pitch { flex: 1; margin-block: 0.35rem; font-size: 0.88rem; font-weight: 400; line-height: 1.3 }
.standing { display: flex; align-items: center; justify-content: space-between; min-height: 1.6rem }
.standing b { color: var(--yellow) }
.next { background: var(--yellow); color: #1d1922 }
.next b { color: inherit }

@media (width < 600px) {
  h1 { font-size: 3rem }
  p { font-size: 0.95rem }
}

@media (height < 620px) {
  p { margin-top: 0.5rem; padding-block: 0.25rem; font-size: 0.85rem }
  nav { grid-auto-columns: minmax(8rem, 13.5rem); gap: 0.4rem }
  strong { font-size: 1rem }
  small { font-size: 0.72rem }
  .course { padding: 0.4rem 0.6rem }
  .pitch { display: none }
}
