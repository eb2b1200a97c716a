/* A farm may be asked to move 200 blocks. */
@media screen { .moves { max-height: 19rem; overflow-y: auto } }
.moves li > div, .moves small { white-space: normal; overflow-wrap: anywhere }
