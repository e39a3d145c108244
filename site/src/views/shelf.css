.shelf { width: min(54rem, 100vw - 1rem); max-width: none; padding-top: 0; scroll-padding-top: 4.5rem }

/* A long list can be closed from anywhere in it. */
.shelf > :global(.top) { position: sticky; top: 0; padding-block: 1.5rem 0.5rem; background: inherit }

.sheets { display: grid; grid-template-columns: repeat(auto-fit, minmax(14rem, 1fr)); gap: 1.25rem }
section { display: grid; align-content: start; gap: 0.5rem }

h3 { display: flex; align-items: baseline; justify-content: space-between; margin: 0; font-size: 1.15rem }
h3 small { color: var(--muted-foreground); font: 0.8125rem var(--font-sans) }

a {
  display: flex;
  align-items: center;
  justify-content: space-between;
  gap: 0.5rem;
  padding: 0.75rem;
  border: 1.5px solid var(--rule);
  border-radius: var(--radius);
  background: var(--paper);
  color: inherit;
  text-decoration: none;
}

a:hover, a[aria-current] { border-color: var(--primary-text) }
