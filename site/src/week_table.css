/* On a phone, all five columns fit in place of scrolling sideways. */
@media (max-width: 40rem) {
  .weeks :global(table) { min-width: 0 !important; table-layout: auto; font-size: .8rem }
  .weeks :global(:is(th, td)) { padding-inline: .2rem }
}
