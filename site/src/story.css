.story { --egg-width: 1.7rem; margin: 0; padding: 0; list-style: none }
.story > li { display: grid; grid-template-columns: 4.2rem minmax(0, 1fr); margin: 0 }
.day { color: var(--muted-foreground); font-variant-numeric: tabular-nums }

.entry {
  position: relative;
  display: grid;
  gap: 0.35rem;
  padding: 0 0 1.4rem 1.2rem;
  border-left: 2px solid var(--border);
}

.entry > .row { row-gap: 0; align-items: baseline }
li:last-child .entry { border-color: transparent }

.entry::before {
  content: "";
  position: absolute;
  inset: 0.35rem auto auto -7px;
  width: 12px;
  height: 12px;
  border-radius: 50%;
  background: var(--dot, #e39a3b);
  box-shadow: 0 0 0 0.35rem var(--background);
}

.failed { --dot: var(--destructive) }
.failed strong { color: var(--destructive) }
.entry p { margin: 0 }

@media (width < 40rem) {
  .story { --egg-width: 1.25rem }
}
