.stars { display: inline-flex; vertical-align: -0.15em }
svg { width: 1.1em; height: 1.1em; fill: none; stroke: var(--wire); stroke-width: 1.5; stroke-linejoin: round }
.earned { fill: #f6c544; stroke: #b97c12 }
