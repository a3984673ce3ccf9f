.figures { display: flex; gap: .25rem 2.25rem; flex-wrap: wrap; margin: 0 }
.figures dt { color: var(--muted-foreground); font-size: .8rem }
.figures dd { margin: 0; font: 600 1.9rem/1.1 var(--font-heading); font-variant-numeric: lining-nums }
.figures small { color: var(--muted-foreground); font: 400 .85rem var(--font-sans) }
.figures .lead dd { color: var(--primary-text) }

.unchecked { display: flex; gap: .5rem; margin-block: -.35rem; color: var(--warning); font-size: .875rem }
.unchecked :global(svg) { flex: none; margin-top: .15em }

/* The toasts keep clear of the figures and the bench, so news_list.css has to follow a change to
   their sizes, or to the widths below at which the bench loses a column. */
.bench { display: grid; grid-template-columns: 17.5rem minmax(0, 1fr) var(--requirements-width); gap: 1rem; min-height: 29rem }

.ending { display: grid; place-content: center; justify-items: center; gap: .8rem; padding-block: 2.5rem; text-align: center }
.ending > :global(svg) { width: 3.5rem; height: 3.5rem; color: var(--primary-text); stroke-width: 1.25 }
.ending h2 { font-size: 1.6rem }
.ending p { max-width: 30rem; color: var(--muted-foreground) }

@media (max-width: 76rem) {
  .bench { grid-template-columns: 16.5rem minmax(0, 1fr) }
  .bench > :global(.progress) { grid-column: 1 / -1; order: 2 }
}

@media (max-width: 56rem) {
  .figures { justify-content: space-between; gap: 1rem; width: 100% }
  .figures small { display: block }
  .bench { grid-template-columns: minmax(0, 1fr); min-height: 0 }
}

@media (max-width: 30rem) {
  .figures { row-gap: .25rem }
  .cap { display: flex; align-items: baseline; gap: .5rem; width: 100% }
  .figures .cap dd { font-size: 1.2rem }
  .figures .cap small { display: inline }
}
