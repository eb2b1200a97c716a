form { max-width: none }
.weeks { display: grid; grid-template-columns: repeat(auto-fill, minmax(5.5rem, 1fr)); gap: .75rem; width: 100% }
.preview { align-self: start; --curve-height: 14rem }
