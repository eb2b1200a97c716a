.week-detail { display: grid; grid-template-columns: repeat(auto-fit, minmax(min(100%, 16rem), 1fr)); gap: 1rem 2rem; align-items: start; padding-top: 1rem; border-top: 1px solid var(--border) }
.week-detail small { font: .82rem var(--font-sans) }
.week-detail ul { display: grid; gap: .2rem; margin: 0; padding: 0; list-style: none; font-size: .88rem }
.week-detail li { display: flex; justify-content: space-between; gap: 1rem; margin: 0; font-variant-numeric: tabular-nums }
