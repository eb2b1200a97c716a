.plan { display: grid; grid-template-columns: minmax(0, 1fr) 19rem; gap: 1.5rem; align-items: start; margin-top: 1.5rem }
@media (max-width: 62rem) { .plan { grid-template-columns: minmax(0, 1fr) } }
#weeks { scroll-margin: 4.5rem }
.previewing { color: var(--primary-text) }
