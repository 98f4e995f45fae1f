.staying, .left-out, .step {
  padding: 0.9rem 1rem;
  border: 2px solid var(--line);
  border-radius: var(--radius);
  background: var(--card);
}

h3 { display: flex; align-items: center; gap: 0.5rem; margin: 0; font-size: 1.35rem; }
p { margin: 0.1rem 0 0; color: var(--soft-ink); }

.staying { --tone: var(--stay); border-color: var(--stay); background: var(--stay-wash); }
.staying h3 { color: var(--stay); }

.left-out { border-color: var(--out); }
.left-out h3 { color: var(--out); }

.staying ul {
  display: grid;
  grid-template-columns: repeat(auto-fill, minmax(9.2rem, 1fr));
  gap: 0.6rem 0.4rem;
  margin: 0.6rem 0 0;
  padding: 0;
}

.staying ul:empty { display: none; }
.staying li { display: flex; align-items: center; gap: 0.5rem; margin: 0; line-height: 1.2; }
.staying small { display: block; color: var(--soft-ink); }

.step { display: flex; align-items: center; gap: 1rem; min-height: 6.5rem; margin: 0; }
.step.next { border-color: var(--ink); box-shadow: 0 0 0 4px var(--sun); }
.step.done, .step.just_done { --tone: var(--soft-ink); background: transparent; }
.step.done h3, .step.just_done h3 { color: var(--soft-ink); text-decoration: line-through; }

.where {
  display: flex;
  align-items: center;
  justify-content: center;
  gap: 0.2rem;
  min-width: 4rem;
  font-size: 1.4rem;
  flex: none;
}

.what { flex: 1; min-width: 0; }
.wait { color: var(--soft-ink); }
.act { display: grid; justify-items: end; gap: 0.2rem; }
.act button { min-width: 5.5rem; scroll-margin-block: 12rem; }
.act .primary { font-size: 1.15rem; }
.time { color: var(--soft-ink); white-space: nowrap; }

.wedge {
  padding: 0.75rem 0.8rem 0.55rem;
  background: var(--tone);
  color: white;
  font-size: 0.95rem;
  white-space: nowrap;
  clip-path: polygon(14% 0, 86% 0, 100% 100%, 0 100%);
}

@media (max-width: 520px) {
  .step { flex-wrap: wrap; gap: 0.5rem 0.75rem; }
  .act { display: flex; flex-basis: 100%; align-items: center; justify-content: space-between; }
}
