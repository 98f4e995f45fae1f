nav {
  display: grid;
  grid-template-columns: repeat(6, minmax(7.5rem, 1fr));
  grid-auto-columns: minmax(7.5rem, 1fr);
  grid-auto-flow: column;
  gap: 0.5rem;
  margin: -0.25rem;
  padding: 0.25rem;
  overflow-x: auto;
}

.set {
  display: grid;
  grid-template-columns: minmax(0, 1fr);
  grid-template-rows: auto 1fr auto;
  justify-content: stretch;
  align-items: start;
  gap: 0;
  padding: 0.5rem 0.7rem;
  border: 2px solid var(--line);
  border-radius: var(--radius);
  background: var(--card);
  text-align: start;
  white-space: normal;
}

.set strong { line-height: 1.25; }
.set.finished { background: transparent; color: var(--soft-ink); }
.set[aria-pressed="true"] { border-color: var(--ink); background: var(--sun); color: var(--ink); }

.when, .fit {
  display: flex;
  align-items: center;
  gap: 0.3rem;
  font-size: 0.85rem;
  white-space: nowrap;
}

.when { justify-content: space-between; }
.now { padding: 0 0.45rem; border-radius: 1rem; background: var(--ink); color: white; }
.fit { justify-self: start; margin-top: 0.15rem; white-space: normal; }

.fit.late {
  padding: 0 0.35rem;
  border-radius: 0.3rem;
  background: var(--out);
  color: white;
  font-weight: 600;
}

@media (max-width: 900px) {
  nav { grid-template-columns: repeat(6, minmax(7.1rem, 1fr)); }
  .set { padding-inline: 0.4rem; }
  .fit { gap: 0.15rem; font-size: 0.8rem; }
  .fit.late, .now { padding-inline: 0.2rem; }
}

/* Seven or eight bands are too many for one row on a tablet. */
@media (min-width: 521px) and (max-width: 1150px) {
  nav.long { grid-template-columns: repeat(4, minmax(0, 1fr)); grid-auto-flow: row; }
}
