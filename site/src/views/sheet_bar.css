.sheet-bar {
  display: flex;
  flex-wrap: wrap;
  align-items: center;
  gap: 0.4rem 0.5rem;
  padding: 0.55rem 1.25rem;
  border-bottom: 1px solid var(--rule);
}

p { flex: 1 1 16rem; margin: 0 }
label { display: flex; align-items: center; gap: 0.5rem; font-size: 0.8125rem; font-weight: 400 }
mark { padding: 0 0.2em; border-radius: 3px; background: var(--butter); color: inherit }

@media (max-width: 62rem) {
  .sheet-bar { padding-inline: 0.75rem }
}
