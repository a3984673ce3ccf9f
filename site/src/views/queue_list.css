/* The queue is as tall as the question beside it, and scrolls. */
.queue { display: flex; flex-direction: column; padding: 1rem .5rem .5rem; contain: size }
.queue .heading { padding-inline: .65rem }
.queue ol { flex: 1; overflow: auto; border-bottom: 1px solid var(--border) }
.by-hand { flex: none; margin-top: .4rem }

.idle { margin: auto; color: var(--muted-foreground) }

.entry {
  display: grid;
  grid-template-columns: minmax(0, 1fr) auto;
  align-items: baseline;
  gap: 0 .5rem;
  width: 100%;
  padding: .45rem .65rem;
  border-radius: var(--radius);
  outline-offset: -2px;
  text-align: start;
  overflow-wrap: anywhere;
}
.entry:hover { background: var(--muted) }
.entry[aria-current="true"] { background: var(--selected) }
.entry small, .effect { color: var(--muted-foreground); font-size: .78rem }
.effect.saves { color: var(--primary-text); font-weight: 700 }
.entry .gap-count { color: var(--warning); text-align: end }

@media (max-width: 56rem) {
  .queue { order: 1; max-height: 22rem; contain: none }
}
