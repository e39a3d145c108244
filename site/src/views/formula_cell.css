.cell {
  position: relative;
  display: flex;
  flex-direction: column;
  gap: 0.2rem;
  min-width: 0;
  min-height: 6.25rem;
  padding: 0.5rem 0.7rem 0.7rem;
  border: 1.5px solid var(--wire);
  border-radius: 12px;
  background: var(--tile);
  transition: background 0.4s, border-color 0.2s;
}

.heading { display: flex; flex-wrap: wrap; align-items: baseline; justify-content: space-between; gap: 0 0.5rem }
.should { font-weight: 600; font-variant-numeric: tabular-nums }
.cell:has(.readout) .should::before { content: "should be "; color: var(--muted-foreground); font-size: 0.72rem; font-weight: 400 }
.formula { font-size: 0.78rem }

.lamps { display: flex; flex-wrap: wrap; gap: 0 0.55rem; margin-top: auto; font-size: 0.72rem }
.lamp { display: inline-flex; align-items: center; gap: 0.25rem; color: var(--muted-foreground) }

.lamp::before {
  content: "";
  width: 0.6rem;
  height: 0.6rem;
  border: 1.5px solid var(--input);
  border-radius: 50%;
  transition: background 0.15s, box-shadow 0.15s;
}

.lamp.on { color: var(--primary-text) }

.lamp.on::before {
  border-color: var(--primary-text);
  background: var(--primary-text);
  box-shadow: 0 0 0 3px color-mix(in oklab, var(--primary-text) 22%, transparent);
}

/* Forced colors take away any background that isn't one of the theme's own colors. */
@media (forced-colors: active) {
  .lamp.on::before { background: CanvasText }
}

.tag {
  position: absolute;
  top: -0.6rem;
  left: 0.55rem;
  padding: 0 0.45rem;
  border-radius: 1rem;
  background: var(--butter);
  font-size: 0.7rem;
  font-weight: 600;
  line-height: 1.05rem;
}

.cleared { border-color: var(--rule); border-style: dashed; background: var(--paper); color: var(--muted-foreground) }
.cleared .tag { background: var(--success-soft); color: var(--success) }

.readout {
  display: flex;
  flex-wrap: wrap;
  align-items: center;
  gap: 0 0.3rem;
  margin: 0.15rem -0.3rem -0.3rem;
  padding: 0.25rem 0.5rem;
  border-radius: 8px;
  background: #43313a;
  color: #f3e6da;
}

.readout span { flex: 1; font-size: 0.72rem; line-height: 1.1 }
.readout b { font-size: 1.1rem; font-variant-numeric: tabular-nums; white-space: nowrap }
.readout.right { background: #22603f; color: #fff }
.readout.wrong { background: #b3261e; color: #fff; animation: jolt 0.35s }

@keyframes jolt {
  25% { translate: -4px 0 }
  75% { translate: 4px 0 }
}

@media (max-width: 34rem) {
  .cell { min-height: 0 }
  .formula { font-size: 0.8125rem }
}

@media (prefers-reduced-motion: reduce) {
  .readout.wrong { animation: none }
}

/* The button covers its whole cell. */
.examine { position: absolute; inset: -1.5px; width: auto; height: auto; border-radius: 12px; background: none; cursor: pointer }
.cell:has(.examine:hover) { border-color: var(--primary-text); box-shadow: 0 3px 12px rgb(90 40 30 / 14%) }

.culprit { border-color: var(--destructive); box-shadow: 0 0 0 4px var(--destructive-soft) }
.culprit .tag { background: #b3261e; color: #fff }
