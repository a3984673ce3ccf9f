.comparison { display: grid; flex: 1; grid-template-columns: minmax(0, 8fr) auto minmax(0, 7fr); gap: .5rem }
.parts { display: grid; gap: .5rem }
.arrow { align-self: center; color: var(--muted-foreground) }

.part-0 { --part: var(--part-0) }
.part-1 { --part: var(--part-1) }

.part, .local { padding: .65rem .85rem; border-radius: var(--radius); overflow-wrap: anywhere }
.part { background: color-mix(in oklab, var(--part) 7%, var(--card)) }
.part header { display: flex; align-items: baseline; justify-content: space-between; gap: .5rem }
.part .link { flex: none; font-weight: 400; color: var(--muted-foreground); font-size: .78rem }
.part h3 b { color: var(--part) }
.local { border: 1px solid var(--border) }
.unmatched { display: grid; align-content: center; gap: .4rem; border-style: dashed }

h3 { font: 400 1rem/1.35 var(--font-sans) }
.part p, .coverage { color: var(--muted-foreground); font-size: .82rem }
.part .gives { color: var(--foreground) }

.taught { display: flex; flex-wrap: wrap; gap: .2rem; margin-top: .35rem }
.taught li { padding: 0 .45rem; border-radius: 1rem; box-shadow: inset 0 0 0 1px var(--border); color: var(--muted-foreground); font-size: .75rem }
.taught .wanted { background: color-mix(in oklab, var(--part) 15%, var(--card)); box-shadow: none; color: var(--part) }

.drawn { background: var(--part) }
.spent { background: repeating-linear-gradient(135deg, var(--refuse) 0 2px, transparent 2px 5px) }

.topics li { display: flex; align-items: center; gap: .45rem; padding-block: .2rem; font-size: .9rem }
.topics :global(svg) { flex: none; color: var(--success) }
.name { flex: 1 }
.source {
  padding: 0 .45rem;
  border-radius: 1rem;
  background: color-mix(in oklab, var(--part) 12%, var(--card));
  color: var(--part);
  font-size: .75rem;
  font-weight: 600;
}
.missing { --part: var(--warning); color: var(--warning); font-weight: 600 }
.topics .missing :global(svg) { color: inherit }

@media (max-width: 40rem) {
  .comparison { grid-template-columns: minmax(0, 1fr) }
  .arrow { justify-self: center; rotate: 90deg }
}
