.loss { display: flex; align-items: center; gap: 0.75rem; margin: 0 }
p { flex: 1; margin: 0 }
