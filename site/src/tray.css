.tray {
  --egg-width: 3.1rem;
  display: grid;
  grid-template-columns: repeat(6, minmax(0, 1fr));
  gap: 0.4rem;
  margin: 0;
  padding: 0.5rem;
  border-radius: var(--radius);
  background: var(--carton);
  list-style: none;
}

.tray > li { margin: 0 }

.cup {
  position: relative;
  display: flex;
  flex-direction: column;
  align-items: center;
  gap: 0.15rem;
  padding: 0.6rem 0 0.4rem;
  border-radius: calc(var(--radius) * 0.8);
  background: var(--carton-cup);
}

button.cup:enabled:hover { box-shadow: 0 0 0 2px var(--ring) }
button.cup:disabled { background: none; opacity: 0.6 }
.egg-number { position: absolute; inset: 0.25rem auto auto 0.4rem; font-size: 0.78rem; font-weight: 600 }
.fate { font-size: 0.76rem; color: var(--muted-foreground) }
.waived { background: var(--success-soft) }
.waived .fate { color: var(--success); font-weight: 600 }

.tally { display: grid; grid-template-columns: repeat(4, 1fr); gap: 0; margin: 0; text-align: center }
.tally > div { display: flex; flex-direction: column-reverse; gap: 0 }
.tally dt { font-size: 0.85rem }
.tally dd { margin: 0; font-size: 1.7rem; font-weight: 600; line-height: 1.2 }

@media (width < 40rem) {
  .tray { --egg-width: 2.4rem; grid-template-columns: repeat(4, minmax(0, 1fr)) }
  .fate { font-size: 0.68rem }
}
