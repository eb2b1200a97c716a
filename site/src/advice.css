aside { --gap: .75rem }
aside, h2 { outline: none }
.card { --gap: .35rem; padding: 1rem }
.card p { margin: 0 }
[aria-pressed=true] { background: var(--foreground); color: var(--background) }
[aria-pressed=true] :global(svg) { color: inherit }
.card .row { --gap: .5rem; margin-top: .5rem }
.card h3 { font-size: 1rem; overflow-wrap: anywhere }
.best { border-color: var(--leaf); background: color-mix(in srgb, var(--leaf) 7%, var(--card)) }
.saving { color: var(--primary-text) }
.best .saving { font: 600 1.3rem var(--font-heading) }
.meter { margin-top: .2rem; height: .5rem; overflow: hidden; border-radius: 1rem; background: color-mix(in srgb, var(--berry) 35%, transparent) }
.meter span { display: block; height: 100%; background: var(--leaf) }

/* In one column, the heading and the best shift go above the chart, and the rest stay below it. */
@media (max-width: 62rem) {
  .leads { display: contents }
  .leads > h2, .leads > .alert, .leads > .best { order: -1 }
}
