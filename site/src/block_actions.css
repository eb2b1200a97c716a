.actions { display: flex; gap: .25rem; align-items: center; justify-content: end }
