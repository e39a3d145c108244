.help { width: min(46rem, 100vw - 1rem); max-width: none }

h3 { margin: 0.75rem 0 0.3rem; font-size: 1.1rem }
p, ol, ul { margin: 0.4rem 0 }
ol, ul { padding-left: 1.2rem }
ol li + li { margin-top: 0.4rem }

dl { display: grid; grid-template-columns: 1fr auto; gap: 0.2rem 1rem; margin: 0.4rem 0 }
dd { margin: 0 }
