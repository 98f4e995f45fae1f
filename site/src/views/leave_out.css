.misfit { padding: 0.8rem 1rem; border: 2px solid var(--out); border-radius: var(--radius); }
.misfit p { margin: 0; }
h3 { font-size: 1.1rem; }
.tile { min-height: 4.5rem; }
.tile strong { font-size: 1rem; }
