form { display: grid; gap: 0.5rem; max-width: none }
input { width: 100%; min-height: 2.6rem; font: 1rem var(--font-formula) }

.verdict { display: flex; flex-wrap: wrap; align-items: center; gap: 0.5rem 1rem }
.verdict p { flex: 1 1 16rem; margin: 0 }
