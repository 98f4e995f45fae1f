figure { margin: 0; }
svg { display: block; width: 100%; max-height: max(16rem, 100dvh - 18rem); }

figcaption {
  display: grid;
  gap: 0.2rem;
  margin-top: 0.4rem;
  color: var(--soft-ink);
  font-size: 0.9rem;
}

text { font-size: 15px; font-weight: 700; text-anchor: middle; dominant-baseline: central; }
.floor { fill: #ecdcb4; stroke: #b9a36e; stroke-width: 2; }
.board { stroke: #dfcc9c; stroke-width: 2; }
.riser { fill: #dcc590; stroke: #b9a36e; stroke-width: 2; }
.box { fill: var(--ink); }

.socket circle { fill: var(--tone); stroke: white; stroke-width: 2; }
.socket text { fill: white; }
.socket .power { fill: var(--sun); font-size: 12px; }
.socket.vacant circle { fill: black; stroke: #7d745f; }
.socket.vacant .digits { fill: #bdb49c; }
.socket.next circle { stroke: var(--sun); stroke-width: 4; }
.socket.awaited circle { fill: black; }
.cross { stroke: #ff5a4d; stroke-width: 4; stroke-linecap: round; }

.lead path { fill: none; stroke: var(--tone); stroke-width: 3; stroke-linecap: round; }
.lead.next path { stroke-width: 7; }
.lead.awaited path { stroke-dasharray: 4 13; }

.instrument circle { fill: white; stroke: var(--tone); stroke-width: 4; }
.instrument text { font-size: 22px; font-weight: 400; }
.instrument.next circle { fill: var(--sun); }
.instrument.awaited circle { stroke-dasharray: 6 4.5; }

.name rect { fill: #fffdf6; stroke: #b9a36e; }
.name text { fill: var(--ink); }

.cabinet { fill: var(--monitor); }
.silent .cabinet { fill: #7d745f; }
.wedge text { fill: white; font-size: 13px; }
.sound { stroke: var(--monitor); stroke-width: 12; stroke-linecap: round; opacity: 0.2; }

@media (prefers-reduced-motion: no-preference) {
  .lead path, .instrument, .instrument circle { transition: all 0.5s ease-in-out; }
}

@media (max-width: 900px) {
  svg { max-height: 22rem; }
}
