.options { display: grid; align-content: start; gap: 0.75rem; padding: 1rem 1.25rem }
h2 { margin: 0; font-size: 1.25rem }
p { margin: 0.3rem 0 0; color: var(--muted-foreground); font-size: 0.8125rem }
b { color: var(--foreground) }
