p { margin: 0 }
.tale { font-family: var(--font-heading); font-size: 1.1rem; font-style: italic; line-height: 1.3 }
.complaint { font-size: 0.95rem }
