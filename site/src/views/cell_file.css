.cell-file { width: min(46rem, 100vw - 1rem); max-width: none }
.contents { display: grid; grid-template-columns: minmax(0, 1fr); gap: 1rem }

h2 small { margin-right: 0.6rem; color: var(--muted-foreground); font: 600 0.9rem var(--font-sans) }
p { margin: 0 }

.intended { margin: 0.3rem 0; padding: 0.5rem 0.75rem; border-radius: var(--radius); background: var(--cream); font-size: 1rem }
.standing { color: var(--muted-foreground); font-size: 0.8125rem }

.peek { display: flex; align-items: center; gap: 0.75rem; padding: 0.6rem 0.75rem; border-radius: var(--radius); background: var(--cream) }
.peek p { flex: 1 }
