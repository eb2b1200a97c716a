.editor { display: grid; grid-template-columns: 25rem minmax(0, 1fr); gap: 2.5rem; align-items: start }
@media (max-width: 58rem) { .editor { grid-template-columns: minmax(0, 1fr) } }
