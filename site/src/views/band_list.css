.band {
  display: flex;
  flex-wrap: wrap;
  align-items: center;
  gap: 0.5rem 1rem;
  margin: 0;
  padding: 0.7rem 1rem;
  border: 2px solid var(--line);
  border-radius: var(--radius);
  background: var(--card);
}

.band.finished { background: transparent; }
.hours { display: grid; width: 9rem; }
.who { flex: 1 1 16rem; min-width: 0; }
p, small { margin: 0; color: var(--soft-ink); }
