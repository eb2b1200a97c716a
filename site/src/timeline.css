.timeline {
  --name-width: min(15rem, 28vw);
  display: grid;
  gap: .5rem;
  overflow: auto hidden;
  padding-bottom: 2.6rem;
  scroll-padding-inline-start: var(--name-width);
  print-color-adjust: exact;
}
.line { display: flex; height: 1.9rem; min-width: min-content; border-bottom: 1px solid var(--border) }
.weeks { height: 0; margin-top: -.5rem; border: 0; font-size: .72rem; color: var(--muted-foreground) }
.name {
  position: sticky;
  inset-inline-start: 0;
  z-index: 1;
  flex: none;
  width: var(--name-width);
  padding-inline-end: .75rem;
  overflow: hidden;
  line-height: 1.9rem;
  text-overflow: ellipsis;
  white-space: nowrap;
  background: var(--card);
}
.cell { position: relative; display: flex; flex: 1; align-items: end; min-width: 1.2rem }
.cell:focus-visible { outline: 2px solid var(--foreground); outline-offset: -2px }
.allowed { background: color-mix(in srgb, var(--leaf) 17%, transparent) }
.ripe { background: var(--leaf) }
.ripe.over { background: var(--stripes) }
.planting { border-radius: 50%; background: var(--foreground) }
.cell .ripe { flex: 1; min-height: 2px; margin-inline: 1px; border-radius: 2px 2px 0 0 }
.cell .planting { position: absolute; inset: 0; width: .65rem; height: .65rem; margin: auto }
.key { display: inline-block; width: .75rem; height: .75rem; margin-inline-end: .4rem; vertical-align: -.05rem }
.key:not(.planting) { border-radius: 3px }
