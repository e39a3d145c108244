.notebook { display: grid; grid-template-columns: minmax(0, 1fr); align-content: start; gap: 0.6rem; padding: 1rem 1.25rem }
h2 { margin: 0; font-size: 1.25rem }
p { margin: 0 }
button { text-align: left; white-space: normal }
