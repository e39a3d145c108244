.wires { position: absolute; inset: 0; width: 100%; height: 100%; pointer-events: none }

path {
  fill: none;
  stroke: var(--wire);
  stroke-width: 1.5px;
  vector-effect: non-scaling-stroke;
  transition: stroke 0.15s;
}

path.lit { stroke: var(--primary-text); stroke-width: 2.5px }

@media (max-width: 62rem) {
  .wires { display: none }
}
