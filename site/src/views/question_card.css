.question {
  display: flex;
  flex-direction: column;
  gap: .7rem;
  outline: none;
  scroll-margin-top: 4.5rem;
  box-shadow: 0 6px 24px -12px #0003;
}
.question > :global(:not(footer)) { animation: arrive .35s ease-out }
.question > .heading { align-items: center; margin: 0 }
.question h2 { font-size: 1.35rem }

/* A code stays on one line, unless it's longer than a whole line. */
.code { display: inline-block; overflow-wrap: anywhere }

.effect { padding: .2rem .7rem; font-size: .85rem }

.cautions { display: grid; gap: .25rem; font-size: .875rem }
.cautions li { display: flex; gap: .5rem; padding-inline: .7rem; color: var(--muted-foreground) }
.cautions :global(svg) { flex: none; margin-top: .15em }
.cautions :is(.gaps, .covered, .excess) { padding-block: .45rem; border-radius: var(--radius) }
.cautions .covered { background: var(--success-soft); color: var(--success) }
.cautions :is(.gaps, .excess) { background: var(--warning-soft); color: var(--warning) }

footer { display: flex; flex-wrap: wrap; gap: .5rem; margin-top: auto }
footer input { flex: 1 1 14rem; width: auto; min-width: 0 }

@keyframes arrive { from { opacity: 0; translate: 0 .4rem } }
@media (prefers-reduced-motion) { .question > :global(:not(footer)) { animation: none } }
@media (max-width: 36rem) {
  footer input { flex-basis: 100% }
  footer button { flex: auto }
}
