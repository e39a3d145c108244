.top { display: flex; align-items: start; justify-content: space-between }
.top :global(h2) { margin: 0; font-size: 1.6rem }
