code { padding: 0; background: none; font-family: var(--font-formula); font-size: 1em; line-height: 1.55 }

.function { color: var(--muted-foreground) }

mark { padding: 0.05em 0.1em; margin: 0 -0.1em; border-radius: 3px; background: var(--butter); color: inherit }
