.plan { display: grid; grid-template-columns: minmax(0, 1fr) 19rem; gap: 1.5rem; align-items: start; margin-top: 1.5rem }
@media (max-width: 62rem) { .plan { grid-template-columns: minmax(0, 1fr); gap: .75rem } }

/* Scrolling down to this heading brings the chart that's under it into view too. */
#weeks { scroll-margin: 4.5rem 0 calc(min(23rem, 80vw) + 6rem) }
.previewing { color: var(--primary-text) }
