.steps { display: grid; gap: .5rem; margin-top: .75rem; text-align: start }
