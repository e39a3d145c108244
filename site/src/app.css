.masthead { display: flex; flex-wrap: wrap; align-items: center; gap: 0 0.25rem; margin: 0.6rem 0 -0.3rem }
.name { flex: 1; font: 700 1.35rem var(--font-heading); white-space: nowrap }

/* The second S looks as if a proofreader had just put it in. */
ins { display: inline-block; background: none; color: var(--primary-text); rotate: -12deg; translate: 0 -0.18em; text-decoration: none }

@media (max-width: 30rem) {
  .name { font-size: 1.05rem }
  button { padding-inline: 0.4rem }
  button :global(svg) { display: none }
}
