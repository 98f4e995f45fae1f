p {
  display: flex;
  flex-wrap: wrap;
  align-items: baseline;
  justify-content: space-between;
  gap: 0 1rem;
  margin: 0 0 0.3rem;
}

strong { font-size: 1.7rem; line-height: 1.1; }
.verdict { color: var(--stay); font-size: 1.1rem; }
.verdict.late { color: var(--out); }

.bar {
  position: relative;
  display: flex;
  height: 1.6rem;
  overflow: hidden;
  border: 2px solid var(--ink);
  border-radius: 0.4rem;
  background: var(--card);
}

i { min-width: 0; border-right: 2px solid var(--card); background: var(--tone); }
.spent { opacity: 0.25; }

.line-check {
  --tone: var(--line);
  text-indent: 0.4rem;
  font-size: 0.8rem;
  font-style: normal;
  line-height: 1.35rem;
  white-space: nowrap;
}

.overrun {
  position: absolute;
  inset: 0 0 0 auto;
  border-left: 3px solid var(--ink);
  background: repeating-linear-gradient(135deg, var(--out) 0 5px, white 5px 10px);
}
