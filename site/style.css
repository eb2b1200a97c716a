@import "stet/look";

@palette { color: #2f7d46; gray: warm }

/* Green is for what grows, and red is kept for the crates that nobody picks. */
:root {
  --font-heading: "Iowan Old Style", "Palatino Linotype", Charter, Georgia, serif;
  --leaf: light-dark(#3d8b4f, #5fb574);
  --berry: light-dark(#d22740, #ff6b7d);

  /* Stripes mark what's over capacity for anyone who can't tell red from green. */
  --stripes: repeating-linear-gradient(-45deg, #d22740 0 4px, #d2274073 4px 7px);
}

.lost { color: var(--berry) }

/* A few labeled figures in a row. */
.facts { display: flex; flex-wrap: wrap; gap: .5rem 1.75rem; margin: 0 }
.facts dt { font-size: .8rem; color: var(--muted-foreground) }
.facts dd { margin: 0; font-weight: 600; font-variant-numeric: tabular-nums }

/* The key to a drawing. */
.legend { display: flex; flex-wrap: wrap; gap: .3rem 1.1rem; margin: 0; padding: 0; list-style: none; font-size: .82rem }
.legend li { margin: 0 }

.sign-in { width: 100%; max-width: 24rem; margin-inline: auto }
.signed-out { visibility: hidden }
.sign-in-again { width: 26rem; border: 0; background: none; box-shadow: none }
.sign-in-again[open] { display: grid; gap: 1rem }
.sign-in-again > .row { order: -1 }
.sign-in-again::backdrop { background: var(--background) }
