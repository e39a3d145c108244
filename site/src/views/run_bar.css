.run-bar {
  position: sticky;
  bottom: 0;
  z-index: 2;
  display: flex;
  align-items: center;
  gap: 0.4rem 1rem;
  padding: 0.65rem 1.25rem;
  border-top: 1px solid var(--rule);
  border-radius: 0 0 16px 16px;
  background: var(--paper);
}

button { flex: none; min-height: 2.6rem; font-size: 0.95rem }
.news { flex: 1 }
p { margin: 0 }
.forecast { display: block; font-weight: 600; font-variant-numeric: tabular-nums }
.purse { display: flex; align-items: center; gap: 0.5rem; color: var(--muted-foreground) }
.purse :global(.coins) { color: var(--foreground); font-size: 1.25rem }

@media (max-width: 44rem) {
  .run-bar { flex-wrap: wrap; justify-content: space-between; padding: 0.6rem 0.75rem }
  .news { order: -1; flex-basis: 100%; font-size: 0.8125rem }
}
