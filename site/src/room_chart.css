.chart { --taken: #e39a3b; display: grid; gap: 0.4rem }
.chart > p { margin: 0 }

.weeks { display: grid; grid-template-columns: repeat(6, minmax(0, 1fr)); gap: 2px; margin: 0; text-align: center }
.weeks dt { font-size: 0.75rem; color: var(--muted-foreground) }

.weeks dd {
  position: relative;
  display: grid;
  place-content: center;
  height: 3.4rem;
  margin: 0;
  overflow: hidden;
  border-radius: 0.3rem;
  background: var(--carton-cup);
  line-height: 1.1;
}

.weeks strong, .weeks small { position: relative; color: inherit }
.level { position: absolute; inset: auto 0 0; background: var(--taken); opacity: 0.45 }
.over { --taken: var(--destructive) }

.occupants { display: grid; grid-template-columns: minmax(0, 1fr); gap: 0.6rem; margin: 0.2rem 0 0; padding: 0; list-style: none }
.occupants > li { margin: 0 }
.occupants small { display: block }
.track { margin-bottom: 0.2rem; border-radius: 0.25rem; background: var(--carton-cup) }
.track > span { display: block; height: 0.5rem; border-radius: inherit; background: var(--taken) }
.booked .track > span { background: repeating-linear-gradient(135deg, var(--taken) 0 3px, transparent 3px 6px) }
