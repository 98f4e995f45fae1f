@import "stet/look";

@palette { color: #1453c4; gray: warm; buttons: ink }

/* The page is read at arm's length in the sun, so the type is large and the colors are strong. */
:root {
  --font-size: 17px;
  --radius: 12px;
  --paper: #f7f1e1;
  --ink: #1d1a14;
  --soft-ink: #554e40;
  --line: #d6ccb2;
  --sun: #ffd23f;
  --stay: #14703a;
  --stay-wash: #e6f4e4;
  --out: #c4142f;
  --move: #b06a00;
  --in: #1453c4;
  --monitor: #6b35a8;
}

.stays { --tone: var(--stay); }
.comes-out { --tone: var(--out); }
.moves { --tone: var(--move); }
.goes-in { --tone: var(--in); }
.monitor { --tone: var(--monitor); }

body, .light { min-height: 100dvh; background: var(--paper); color: var(--ink); }

/* A name can be thirty letters with no space. */
.light { overflow-wrap: anywhere; }

main {
  display: grid;
  grid-template-columns: minmax(0, 1fr);
  gap: 0.8rem;
  max-width: 84rem;
  margin: auto;
  padding: 0.8rem 1.25rem 3rem;
}

h2 { margin: 0; font-size: 1.5rem; font-weight: 800; }
h3 { margin: 0; font-size: 1.25rem; font-weight: 700; }
button { min-height: 2.9rem; font-weight: 600; touch-action: manipulation; }
button.icon { min-width: 2.9rem; }

.top-bar {
  display: flex;
  flex-wrap: wrap;
  align-items: center;
  gap: 0.5rem 1.25rem;
  padding: 0.5rem max(1.25rem, 50% - 40.75rem);
  background: var(--ink);
  color: white;
}

.top-bar h1 {
  display: flex;
  flex: 1;
  align-items: center;
  gap: 0.5rem;
  margin: 0;
  color: var(--sun);
  font-size: 1.4rem;
  font-weight: 800;
  white-space: nowrap;
}

.top-bar small { color: var(--line); font-size: 1rem; font-weight: 400; }
.top-bar button { border-color: #6a624f; background: transparent; color: white; }
.top-bar button:hover:enabled { background: #3a3427; }

/* The stage stays in view on the left while the cards scroll on the right. */
.two-up {
  display: grid;
  grid-template-columns: repeat(2, minmax(0, 1fr));
  align-items: start;
  gap: 1.5rem;
}

.overview { position: sticky; top: 0.8rem; display: grid; gap: 0.6rem; }

.overview hgroup {
  display: flex;
  flex-wrap: wrap;
  align-items: baseline;
  justify-content: space-between;
  gap: 0 1rem;
}

.overview hgroup p { margin: 0; color: var(--soft-ink); }
.pile { display: grid; grid-template-columns: minmax(0, 1fr); gap: 0.75rem; margin: 0; padding: 0; }

.legend { display: flex; flex-wrap: wrap; gap: 0 0.8rem; margin: 0; }

.legend span::before {
  content: "";
  display: inline-block;
  width: 0.9rem;
  height: 0.3rem;
  margin: 0 0.25rem 0.15rem 0;
  border-radius: 1rem;
  background: var(--tone);
}

.panel {
  display: grid;
  justify-items: start;
  gap: 0.5rem;
  padding: 1rem;
  border: 2px solid var(--line);
  border-radius: var(--radius);
  background: var(--card);
}

.panel p { margin: 0; }

.notice {
  margin: 0;
  padding: 0.8rem 1rem;
  border: 2px solid var(--ink);
  border-radius: var(--radius);
  background: var(--card);
  font-size: 1.2rem;
}

/* A socket's number, drawn like the socket itself. */
.jack {
  display: inline-grid;
  flex: none;
  place-items: center;
  min-width: 2.3em;
  height: 2.3em;
  padding: 0 0.25em;
  border: 3px solid var(--tone, var(--ink));
  border-radius: 2em;
  background: var(--tone, var(--ink));
  color: white;
  font-weight: 800;
}

.jack.vacated { background: transparent; color: var(--tone); }

.volts {
  padding: 0.05rem 0.25rem;
  border-radius: 0.25rem;
  background: var(--ink);
  color: var(--sun);
  font-size: 0.7rem;
  font-weight: 700;
}

.toolbar {
  display: flex;
  flex-wrap: wrap-reverse;
  align-items: center;
  justify-content: space-between;
  gap: 0.3rem 1rem;
}

.surprises button, .outlined { border: 2px solid var(--ink); background: var(--card); }
:is(.surprises button, .outlined):hover:enabled { background: var(--sun); }
[role="tablist"] { flex: 1 0 auto; gap: 0; }
[role="tab"] { padding-inline: 1rem; color: var(--soft-ink); font-size: 1.1rem; font-weight: 700; }
[role="tab"][aria-selected="true"] { box-shadow: inset 0 -4px var(--ink); color: var(--ink); }

dialog.roomy, dialog.preview {
  display: grid;
  grid-template-columns: minmax(0, 1fr);
  gap: 0.6rem;
  max-width: calc(100vw - 1.5rem);
  padding-bottom: 0;
}

dialog.roomy { width: 60rem; }
dialog.preview { width: 42rem; }
:is(dialog.roomy, dialog.preview) > * { margin: 0; color: var(--ink); }

:is(dialog.roomy, dialog.preview) > footer, .entry-form footer {
  position: sticky;
  bottom: 0;
  display: flex;
  flex-wrap: wrap;
  justify-content: end;
  gap: 0.5rem;
  padding: 0.6rem 0 1.1rem;
  background: inherit;
}

dialog.entry-form { width: 34rem; max-width: calc(100vw - 1.5rem); padding-bottom: 0; }
dialog.roomy-form { width: 46rem; }

.entry-form form {
  display: grid;
  grid-template-columns: minmax(0, 1fr);
  gap: 0.8rem;
  background: inherit;
}

.entry-form form > * { margin: 0; color: var(--ink); }
.entry-form :is(input:not([type="checkbox"]), select) { min-height: 2.9rem; }

.fault {
  flex-basis: 100%;
  margin: 0;
  padding: 0.6rem 1rem;
  border: 2px solid var(--out);
  border-radius: var(--radius);
  font-weight: 600;
}

/* Tiles are the large buttons in a dialog. Sockets are laid out in their two banks. */
.tiles {
  display: grid;
  grid-template-columns: repeat(auto-fit, minmax(8.5rem, 1fr));
  grid-auto-rows: 1fr;
  gap: 0.5rem;
}

.tiles.banks { grid-template-columns: repeat(8, minmax(0, 1fr)); }

.tile {
  display: flex;
  flex-direction: column;
  align-items: start;
  justify-content: start;
  gap: 0.2rem;
  min-height: 6rem;
  padding: 0.55rem;
  border: 2px solid var(--ink);
  border-radius: var(--radius);
  background: var(--card);
  font-size: 0.85rem;
  font-weight: 400;
  line-height: 1.2;
  text-align: start;
  white-space: normal;
}

.tile strong { margin-right: 0.35rem; font-size: 1.2rem; font-weight: 800; }
.tile small { color: var(--soft-ink); font-size: inherit; }
.tile .effect { margin-top: auto; font-weight: 600; }
.tile .saves { color: var(--stay); }
.tile .reason { color: #9c0f25; }

.tile.unavailable {
  border-color: var(--line);
  background: repeating-linear-gradient(135deg, #f1e9d3 0 8px, #fbf8ef 8px 16px);
}

.tile[aria-pressed="true"] { background: var(--sun); }

@media (max-width: 1100px) {
  [role="tab"], .surprises button { padding-inline: 0.65rem; }
}

@media (max-width: 900px) {
  .tiles.banks { grid-template-columns: repeat(4, minmax(0, 1fr)); }
  .two-up { grid-template-columns: minmax(0, 1fr); }
  .overview { position: static; }
  .top-bar small { display: none; }
  .surprises {
    display: grid;
    flex-basis: 100%;
    grid-template-columns: repeat(auto-fit, minmax(10rem, 1fr));
  }
}

/* An upright tablet is tall enough to keep the stage in view above the cards. */
@media (max-width: 900px) and (min-height: 1000px) {
  .overview {
    position: sticky;
    top: 0;
    z-index: 1;
    margin: -0.5rem;
    padding: 0.5rem;
    background: var(--paper);
  }
  #next-card, .pile .step .act button { scroll-margin-top: 42rem; }
}

@media (max-width: 520px) {
  main, .top-bar { padding-inline: 0.75rem; }
  [role="tab"] { flex: 1; padding-inline: 0.5rem; }
  .tiles.banks { grid-template-columns: repeat(2, minmax(0, 1fr)); }
  .tile { min-height: 4rem; }
}
