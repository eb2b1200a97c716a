.chart {
  --labels: 2.6rem;
  display: flex;
  gap: .5rem;
  height: min(var(--chart-height, 23rem), 80vw);
  font-size: .72rem;
  font-variant-numeric: tabular-nums;
  color: var(--muted-foreground);
}
.axis { position: relative; flex: none; width: 2.9rem; margin-block: .6rem var(--labels) }
.axis span { position: absolute; inset-inline-end: 0; line-height: 0 }
.scroller { flex: 1; min-width: 0; padding-block: .6rem var(--labels); padding-inline-end: 1rem; overflow: auto hidden; container-type: inline-size }
.plot { position: relative; display: flex; height: 100%; min-width: min-content }
hr { position: absolute; inset-inline: 0; margin: 0; border: 0; border-top: 1px solid var(--border) }

.week { position: relative; display: block; flex: 1; min-width: .35rem; font: inherit; color: inherit; cursor: pointer }
.week:hover, .week:has(:checked) { background: color-mix(in srgb, var(--foreground) 7%, transparent) }
.week:has(:focus-visible) { outline: 2px solid var(--ring); z-index: 1 }
.week input { position: absolute; z-index: 1; inset: 0; width: 100%; height: 100%; margin: 0; opacity: 0; cursor: pointer }

.crop, .over { position: absolute; inset-inline: 9% }
.crop { inset-block: 0; display: flex; flex-direction: column-reverse }
.crop span { flex: none; background: var(--farm); box-shadow: inset 0 1px color-mix(in srgb, var(--card) 55%, transparent) }
.outline { position: absolute; inset: auto 9% 0; border-bottom: 0 }
.outline, .dashed { border: 1px dashed var(--foreground) }
.capacity { position: absolute; inset: auto 0 0; border-top: 2px solid var(--foreground) }
.riser { position: absolute; inset-inline-start: 0; border-inline-start: 1px solid var(--foreground) }
.crop span, .over, .capacity { transition: height .25s, bottom .25s }

/* The stripes let the farms' colors show through. */
.unpicked { background: var(--stripes) }

.when { position: absolute; top: 100%; inset-inline: 0; padding-top: .3rem; line-height: 1.3; white-space: nowrap }
.when span { display: flex; justify-content: center }
.when b { position: absolute; color: var(--foreground) }
.week:has(:checked) .when span { font-weight: 700; color: var(--foreground) }

/* Where the weeks are too narrow for their numbers, only every third has one. */
.plot:has(.week:nth-of-type(46)) .week:not(:nth-of-type(3n + 1)) .when span { visibility: hidden }
@container (max-width: 36rem) {
  .plot:has(.week:nth-of-type(16)) .week:not(:nth-of-type(3n + 1)) .when span { visibility: hidden }
}

.swatch, .line { display: inline-block; width: .75rem; margin-inline-end: .4rem }
.swatch { height: .75rem; border-radius: 3px; vertical-align: -.05rem; background-color: var(--farm, transparent) }
.line { width: 1rem; border-top: 2px solid var(--foreground); vertical-align: middle }
.chart, .legend { print-color-adjust: exact }

/* None of these is red, which is for unpicked crates. */
.farm-0 { --farm: var(--leaf) }
.farm-1 { --farm: #6d9dc9 }
.farm-2 { --farm: #e5bb55 }
.farm-3 { --farm: #9b8ac4 }
.farm-4 { --farm: #6cc0b4 }
.farm-5 { --farm: #b39470 }
.farm-6 { --farm: #a9c76a }
.farm-7 { --farm: #4f6f96 }
.farm-8 { --farm: #aab2b8 }
.farm-9 { --farm: #7d7a45 }
