.statement { max-width: 60rem }
.sheet { display: grid; grid-template-columns: minmax(0, 1fr); gap: 1.75rem; padding: clamp(1rem, 4vw, 3rem); box-shadow: 0 6px 24px -12px #0003 }
.sheet > .heading { align-items: center; margin: 0 }
section { display: grid; grid-template-columns: minmax(0, 1fr); gap: .6rem }
section > small, .load { color: var(--muted-foreground) }

.stamp { padding: .3rem .8rem; border: 2px solid; border-radius: 6px; color: var(--warning); letter-spacing: .05em; text-transform: uppercase; rotate: -3deg }

.totals { display: grid; grid-template-columns: repeat(auto-fit, minmax(8.5rem, 1fr)); gap: 1rem; margin: 0; padding-block: 1rem; border-block: 3px double var(--input) }
.totals dt { color: var(--muted-foreground); font-size: .8rem }
.totals dd { margin: 0; font: 600 2rem/1.15 var(--font-heading); font-variant-numeric: lining-nums }
.totals div:last-child dd { color: var(--primary-text) }

.sheet :global(td) { white-space: pre-line }
.sheet :global(td.grade) { overflow-wrap: anywhere }

.refusals, .holds, .exceptions { margin: 0; padding-inline-start: 1.2rem }
.holds, .exceptions { overflow-wrap: anywhere }
.terms { display: grid; grid-template-columns: repeat(auto-fill, minmax(13rem, 1fr)); gap: .6rem; font-size: .875rem }
.terms > li { padding: .6rem .8rem; border: 1px solid var(--border); border-radius: var(--radius) }

footer { display: grid; grid-template-columns: 2fr 1fr; gap: 2rem; margin-top: 2rem }
footer span { padding-top: .3rem; border-top: 1px solid var(--input); color: var(--muted-foreground); font-size: .8rem }

@media print {
  .actions { display: none }
  .statement { padding: 0 }
  .sheet { padding: 0; border: 0; box-shadow: none }
  .remaining { break-inside: avoid }
}
