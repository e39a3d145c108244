.scene {
  --sky: #ffd3c0;
  --far: #f9dccf;
  --sugar: #fffafa;
  --shade: #f6e2ea;

  position: absolute;
  inset: 0 0 0 38%;
}

svg {
  display: block;
  width: 100%;
  height: 100%;
  background: linear-gradient(var(--sky), var(--paper));
  mask-image: linear-gradient(to right, transparent 6%, #000 30%);
}

.solved { --sky: #bfe5f2; --far: #cfe8cf }

.far { fill: var(--far); transition: fill 1.2s }
.street { fill: #d9b896 }
.dune { fill: var(--sugar); stroke: #e9c6d3; stroke-width: 1.5 }
.shade { fill: var(--shade); opacity: 0.7 }
.dunes { transition: translate 1.2s ease-in-out }
.camel { fill: #b9793f }
.legs { fill: none; stroke: #a5682f; stroke-width: 3.2; stroke-linecap: round }
.solved .dunes { opacity: 0; transition: translate 1.2s ease-in-out, opacity 0.4s 0.8s }

/* Until the case is solved, the two halves of the word close up over its missing letter. */
.sign text { fill: #ffe9a8; font: 700 21px var(--font-formula); transition: translate 0.6s 0.8s, opacity 0.4s 1.1s }
.start { translate: 3px 0 }
.finish { translate: -11px 0 }
.missing { opacity: 0; translate: -3px -24px }
.solved .start, .solved .finish, .solved .missing { opacity: 1; translate: -3px 0 }
.solved .sign .missing { fill: #ff9cbd }

.tally {
  position: absolute;
  right: 0.6rem;
  bottom: 0.4rem;
  margin: 0;
  padding: 0.1rem 0.65rem;
  border: 1px solid var(--rule);
  border-radius: 1rem;
  background: var(--paper);
  font-size: 0.8125rem;
}

@media (prefers-color-scheme: dark) {
  .scene { --sky: #3a2a55; --far: #45335a; --sugar: #d9cde6; --shade: #b5a4cf }
  .solved { --sky: #234566; --far: #2c4d52 }
}

@media (prefers-reduced-motion: reduce) {
  .dunes, .solved .dunes, .sign text { transition: none }
}

@media (max-width: 62rem) {
  .scene { position: relative; inset: auto; height: clamp(7.5rem, 22vw, 12rem) }
  svg { mask-image: none }
}
