.sheet {
  display: grid;
  grid-template-columns: minmax(0, 1fr);
  gap: 0.6rem;
  padding: 1rem;
  border: 2px solid var(--line);
  border-radius: var(--radius);
  background: var(--card);
}

hgroup {
  display: flex;
  flex-wrap: wrap;
  align-items: baseline;
  justify-content: space-between;
  gap: 0 1rem;
}

.sheet :global(td) { padding: 0.15rem; }
.sheet :global(th) { color: var(--ink); font-size: 0.9rem; font-weight: 700; }
.sheet :global(thead th:not(:first-child)) { white-space: normal; }

.entry {
  display: grid;
  align-content: center;
  min-width: 8.6rem;
  min-height: 2.7rem;
  padding: 0.2rem 0.5rem;
  border-left: 5px solid var(--tone);
  border-radius: 0.3rem;
  background: color-mix(in srgb, var(--tone) 13%, white);
  font-size: 0.85rem;
  font-weight: 700;
  line-height: 1.2;
}

small, em { font-size: inherit; font-weight: 400; }
.idle { --tone: white; color: var(--soft-ink); font-weight: 400; }
.rigging { --tone: var(--soft-ink); }
