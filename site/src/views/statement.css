.statement { max-width: 60rem }
.sheet { display: grid; grid-template-columns: minmax(0, 1fr); gap: 1.75rem; padding: clamp(1rem, 4vw, 3rem); box-shadow: 0 6px 24px -12px #0003 }
.sheet > .heading { align-items: center; margin: 0 }
section { display: grid; grid-template-columns: minmax(0, 1fr); gap: .6rem }
section > small, .load { color: var(--muted-foreground) }

.stamp { margin-inline: 2px; padding: .3rem .8rem; border: 2px solid; border-radius: 6px; color: var(--warning); letter-spacing: .05em; text-transform: uppercase; rotate: -3deg }

.totals { display: grid; grid-template-columns: repeat(auto-fit, minmax(8.5rem, 1fr)); gap: 1rem; margin: 0; padding-block: 1rem; border-block: 3px double var(--input) }
.totals dt { color: var(--muted-foreground); font-size: .8rem }
.totals dd { margin: 0; font: 600 2rem/1.15 var(--font-heading); font-variant-numeric: lining-nums }
.totals div:last-child dd { color: var(--primary-text) }

/* A word that's too long for its line, such as a link, is broken. Figures never are. */
.sheet, .sheet :global(:is(td.wrap, td.grade)) { overflow-wrap: anywhere }
.sheet :global(table) { overflow-wrap: normal }
.sheet :global(td) { white-space: pre-line }

/* Where rows are cards, the remarks have a card's whole width. */
.sheet :global(.credits td:last-child) { flex-basis: 100% }

.refusals, .holds, .exceptions { margin: 0; padding-inline-start: 1.2rem }
.terms { display: grid; grid-template-columns: repeat(auto-fill, minmax(13rem, 1fr)); gap: .6rem; font-size: .875rem }
.terms > li { padding: .6rem .8rem; border: 1px solid var(--border); border-radius: var(--radius) }

footer { display: grid; grid-template-columns: 2fr 1fr; gap: 2rem; margin-top: 2rem }
footer span { padding-top: .3rem; border-top: 1px solid var(--input); color: var(--muted-foreground); font-size: .8rem }

@media print {
  .actions { display: none }
  .statement { padding: 0 }
  .sheet { padding: 0; border: 0; box-shadow: none }
  /* A table's box would reach into the margin, and a page that's too wide is printed smaller. */
  .sheet :global(:is(.credits, .accounts)) { margin-inline: 0; padding-inline: 0 }
  .remaining { break-inside: avoid }
}
