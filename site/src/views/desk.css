main { display: grid; grid-template-columns: minmax(0, 1fr); gap: 0.875rem }

.hero { position: relative; display: grid; overflow: hidden; min-height: 11.5rem }
.words { position: relative; display: grid; align-content: center; gap: 0.3rem; width: 46%; padding: 1rem 1.5rem }

.eyebrow {
  margin: 0;
  color: var(--primary-text);
  font-size: 0.75rem;
  font-weight: 700;
  letter-spacing: 0.08em;
  text-transform: uppercase;
}

h1 { margin: 0; font-size: 2rem; line-height: 1.1; outline: none; scroll-margin-top: 10rem }

form { display: block; max-width: none }

.below > :global(:only-child) { grid-column: 1 / -1 }
.below { display: grid; grid-template-columns: minmax(0, 1fr) 20rem; gap: 0.875rem }

@media (max-width: 72rem) {
  .below { grid-template-columns: minmax(0, 1fr) }
}

@media (max-width: 62rem) {
  .words { width: auto; padding: 1rem }
}
