h2 { outline: none; }

.member {
  display: grid;
  grid-template-columns: minmax(0, 3fr) minmax(0, 2fr) auto;
  gap: 0.4rem;
  padding: 0.6rem;
  border-radius: var(--radius);
  background: var(--paper);
}

.inputs { grid-column: 1 / -1; }
.inputs :global(.chip) { min-height: 2.4rem; font-size: 1rem; font-weight: 600; }
.inputs :global(.chip-remove) { min-width: 2.4rem; min-height: 2.4rem; align-items: center; }
#add-player { margin-right: auto; }
