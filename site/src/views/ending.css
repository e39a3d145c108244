.result { display: flex; align-items: center; gap: 0.5rem; margin: 0; font-size: 1rem }
.result :global(.stars) { font-size: 1.5rem }

dl { display: grid; grid-template-columns: auto minmax(0, 1fr); align-items: baseline; gap: 0.15rem 0.75rem; margin: 0 0 0.4rem }
dt { color: var(--muted-foreground); font-size: 0.8125rem }
dd { margin: 0 }

.hindsight { margin: 0 0 0.4rem }
.hindsight button { text-align: left; white-space: normal }
