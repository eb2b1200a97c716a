.part { --gap: .6rem; padding: 1rem; outline: none }
.part p { margin: 0; overflow-wrap: anywhere }
.waiting { border-color: var(--leaf); background: color-mix(in srgb, var(--leaf) 7%, var(--card)) }
[aria-pressed=true] { background: var(--foreground); color: var(--background) }
[aria-pressed=true] :global(svg) { color: inherit }
