.letters, .grid { display: grid; grid-auto-flow: column; grid-auto-columns: minmax(0, 1fr) }

.letters { border-bottom: 1px solid var(--rule); color: var(--muted-foreground); font-size: 0.8125rem }
.letters > div { padding: 0.4rem 8% }
.letters > div + div { border-left: 1px solid var(--rule) }
.letters b { margin-right: 0.6em; color: var(--foreground) }

.grid { position: relative; margin: 0.25rem 0 }

/* wires.stet relies on a column's slots being equally tall, and on their 8% margins. */
.column { display: grid; grid-auto-rows: 1fr; grid-template-columns: minmax(0, 1fr) }
.slot { position: relative; display: grid; margin: 0.6rem 8% }
.order .slot, .totals .slot { align-self: center }

.input-cell {
  display: grid;
  gap: 0.25rem;
  padding: 0.55rem 0.75rem;
  border: 1.5px solid color-mix(in oklab, var(--primary) 35%, var(--paper));
  border-radius: 12px;
  background: color-mix(in oklab, var(--primary) 6%, var(--tile));
}

label { display: flex; align-items: center; justify-content: space-between; gap: 0.5rem; font-weight: 700 }
input[type=number] { width: 4.5rem; font-size: 1rem; font-weight: 700; text-align: right; background: var(--tile) }
input[type=number]:invalid { border-color: var(--destructive); color: var(--destructive) }
input[type=range] { width: 100%; margin: 0 }
small { color: var(--muted-foreground); font-size: 0.75rem; line-height: 1.3 }
.limits { white-space: nowrap }

/* Without room for the wires, the totals come straight after the order. */
@media (max-width: 62rem) {
  .letters { display: none }
  .grid { display: flex; flex-direction: column; gap: 0.6rem; margin: 0.75rem }
  .column { grid-auto-rows: auto; grid-template-columns: repeat(auto-fit, minmax(9.5rem, 1fr)); gap: 0.9rem 0.6rem }
  .column::before { content: attr(aria-label); grid-column: 1 / -1; color: var(--muted-foreground); font-size: 0.8125rem }
  .order, .totals { order: -1 }
  .slot { margin: 0 }
  .order .slot, .totals .slot { align-self: stretch }
}

@media (max-width: 34rem) {
  .column { grid-template-columns: minmax(0, 1fr) }
  .order { gap: 0.4rem }
  .input-cell { grid-template-columns: 10rem minmax(0, 1fr); align-items: center; gap: 0.1rem 0.75rem }
  small { grid-column: 1 / -1 }
}
