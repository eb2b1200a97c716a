.curve { display: flex; gap: 2px; height: var(--curve-height, 7rem); margin-bottom: 1.3rem; border-bottom: 1px solid var(--input) }
.curve > div { position: relative; display: flex; flex: 1; align-items: end; justify-content: center; min-width: 0 }
.curve > div:focus-visible { outline: 2px solid var(--foreground); outline-offset: -2px }
.bar { width: 100%; border-radius: 3px 3px 0 0; background: var(--leaf) }
.curve > div:hover .bar { filter: brightness(1.15) }
small { position: absolute; top: 100%; padding-top: .2rem; font-size: .72rem; white-space: nowrap; color: var(--muted-foreground) }
