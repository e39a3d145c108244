.coins { display: inline-flex; align-items: center; gap: 0.25em; font-weight: 700; font-variant-numeric: tabular-nums }
svg { width: 1.1em; height: 1.1em }
