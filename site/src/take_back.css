.question { --gap: .6rem }
h2, p { margin: 0 }
.held { margin: 0; padding-inline-start: 1.2rem; overflow-wrap: anywhere }

/* So that the figures and the buttons still show on a phone, however many blocks there are. */
@media screen {
  .question :global(.moves) { max-height: 30dvh }
  .held { max-height: 15dvh; overflow-y: auto }
}
