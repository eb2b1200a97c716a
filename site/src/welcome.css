.welcome {
  display: grid;
  grid-template-columns: repeat(auto-fit, minmax(min(100%, 20rem), 1fr));
  gap: 2rem 4rem;
  align-items: center;
  align-content: center;
  max-width: 62rem;
  min-height: 100dvh;
  margin-inline: auto;
  padding: 1.5rem;
}
h1 { font-size: clamp(1.9rem, 5vw, 2.8rem); line-height: 1.1 }
.name { display: flex; gap: .5rem; align-items: center; font: 600 1.2rem var(--font-heading) }
.invited { text-align: center; font-size: .85rem }
.peak { width: 100%; height: auto; margin-top: 1rem; fill: var(--leaf) }
.peak .over { fill: var(--berry) }
.peak line { stroke: var(--foreground); stroke-dasharray: 3 2 }
@media (max-width: 46rem) { .peak { display: none } }
