h2 { outline: none; }
h3 { font-size: 1.05rem; }
h4 { margin: 0; font-size: 1.05rem; font-weight: 700; }

.set-changes { padding: 0.6rem 0.9rem; border-radius: var(--radius); background: var(--paper); }

header, li {
  display: flex;
  flex-wrap: wrap;
  align-items: baseline;
  justify-content: space-between;
  gap: 0 1rem;
}

ul { margin: 0; padding: 0; }
li { margin: 0.3rem 0 0; padding-top: 0.3rem; border-top: 1px solid var(--line); }
li b { padding: 0.05rem 0.35rem; border-radius: 0.3rem; background: var(--sun); }
.timing { color: var(--soft-ink); font-size: 0.9rem; }
.timing.late { color: var(--out); font-weight: 700; }

.refusal {
  display: grid;
  justify-items: start;
  gap: 0.6rem;
  padding: 0.8rem 1rem;
  border: 2px solid var(--out);
  border-radius: var(--radius);
  color: var(--ink);
  font-weight: 600;
}

.refusal p { margin: 0; }

.warning, .lifted {
  display: flex;
  align-items: center;
  gap: 0.6rem;
  padding: 0.8rem 1rem;
  border-radius: var(--radius);
  background: var(--sun);
  font-weight: 700;
}

.lifted { border: 2px solid var(--ink); background: none; }
