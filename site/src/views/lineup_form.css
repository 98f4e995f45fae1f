h2 { outline: none; }

.member {
  display: grid;
  grid-template-columns: minmax(0, 3fr) minmax(0, 2fr) auto;
  gap: 0.4rem;
  padding: 0.6rem;
  border-radius: var(--radius);
  background: var(--paper);
}

.inputs { grid-column: 1 / -1; }
.inputs :global(.chip) { min-height: 2.4rem; font-size: 1rem; font-weight: 600; }
.inputs :global(.chip-remove) { min-width: 2.4rem; padding: 0; line-height: 2.4rem; }

/* This keeps a new player's fields clear of the buttons, which stay in view. */
.member > input { scroll-margin-bottom: 10rem; }
#add-player { margin-right: auto; }
