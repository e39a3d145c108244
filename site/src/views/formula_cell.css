.cell {
  position: relative;
  display: flex;
  flex-direction: column;
  gap: 0.2rem;
  min-width: 0;
  min-height: 6.25rem;
  padding: 0.5rem 0.7rem 0.7rem;
  border: 1.5px solid var(--wire);
  border-radius: 12px;
  background: var(--tile);
  transition: background 0.4s, border-color 0.2s;
}

.heading { display: flex; flex-wrap: wrap; align-items: baseline; justify-content: space-between; gap: 0 0.5rem }
.should { font-weight: 600; font-variant-numeric: tabular-nums }
.formula { font-size: 0.78rem }

.lamps { display: flex; flex-wrap: wrap; gap: 0 0.55rem; margin-top: auto; font-size: 0.72rem }
.lamp { display: inline-flex; align-items: center; gap: 0.25rem; color: var(--muted-foreground) }

.lamp::before {
  content: "";
  width: 0.6rem;
  height: 0.6rem;
  border: 1.5px solid var(--input);
  border-radius: 50%;
  transition: background 0.15s, box-shadow 0.15s;
}

.lamp.on { color: var(--primary-text) }

.lamp.on::before {
  border-color: var(--primary-text);
  background: var(--primary-text);
  box-shadow: 0 0 0 3px color-mix(in oklab, var(--primary-text) 22%, transparent);
}
