.steps { display: grid; gap: .5rem; text-align: start }
