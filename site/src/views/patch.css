.player {
  display: grid;
  gap: 0.4rem;
  min-width: 0;
  margin: 0;
  padding: 0.7rem 0.6rem 0.7rem 1rem;
  border: 2px solid var(--line);
  border-radius: var(--radius);
  background: var(--card);
}

.line { display: flex; align-items: center; gap: 0.4rem; }
.line + .line { padding-top: 0.4rem; border-top: 1px solid var(--line); }
h3 { flex: 1; }
.intro { display: grid; grid-template-columns: minmax(0, 1fr) auto; align-items: center; gap: 0.4rem; }
.intro p { grid-column: 1 / -1; margin: 0; color: var(--soft-ink); }
small { color: var(--soft-ink); font-size: 0.9rem; font-weight: 400; }

.source {
  display: flex;
  flex: 1;
  align-items: center;
  justify-content: space-between;
  font-weight: 600;
  line-height: 1.2;
  overflow-wrap: normal;
}

.gear, .sockets, .mix {
  border: 2px solid var(--ink);
  background: var(--card);
  color: var(--ink);
  font-weight: 700;
}

.gear { justify-content: space-between; width: 9.4rem; padding-inline: 0.6rem; }
.sockets { width: 3.8rem; padding: 0; border-radius: 2rem; }
.mix { border-color: var(--monitor); color: var(--monitor); }
:is(.gear, .sockets, .mix):hover:enabled { background: var(--paper); }

.left-out b { padding-inline: 0.4rem; color: var(--out); }

.rig {
  width: 5.8rem;
  gap: 0.25rem;
  padding: 0 0.2rem;
  line-height: 1.1;
  text-align: start;
  white-space: normal;
  background: none;
  color: var(--soft-ink);
  font-size: 0.8rem;
  font-weight: 400;
}

.rig[aria-pressed="true"] { color: var(--in); font-weight: 700; }
.lock[aria-pressed="true"] { background: var(--ink); color: var(--sun); }

/* A choice that can't be changed still has to be read in the sun, so it isn't faded. */
:is(.gear, .sockets, .mix):disabled {
  border-color: transparent;
  background: var(--paper);
  opacity: 1;
}

@media (max-width: 520px) {
  .line { flex-wrap: wrap; }
  .source { flex-basis: 100%; }
  .gear { flex: 1; }
}
