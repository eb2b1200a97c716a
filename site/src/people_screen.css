.list li { align-items: center; gap: .75rem }

/* On a phone these wrap, to leave room for the name and the address. */
.badges { display: flex; flex: none; flex-wrap: wrap; justify-content: end; gap: .25rem .75rem; max-width: 40% }
