.parts { display: grid; grid-template-columns: repeat(auto-fill, minmax(min(100%, 21rem), 1fr)); gap: 1rem; align-items: start }
.parts .card { --gap: .5rem; padding: 1rem }
.parts h3, .farms span { overflow-wrap: anywhere }
.farms { display: flex; flex-flow: row wrap; gap: .5rem 1.5rem }
