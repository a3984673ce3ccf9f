/* Beside the question, a long list scrolls and doesn't push the verdict's buttons down. */
@media (width > 76rem) { .progress { overflow: auto; contain: size } }

ul { display: grid; grid-template-columns: repeat(auto-fill, minmax(11rem, 1fr)); gap: .95rem 1.5rem }
li p { display: flex; justify-content: space-between; gap: .5rem; font-size: .875rem }
li b { min-width: 0; font-weight: 600; overflow-wrap: anywhere }
li span { white-space: nowrap }
li span, small { color: var(--muted-foreground) }
small { display: block; font-size: .75rem }

.pips, .track { display: flex; gap: 3px; height: .5rem; margin-block: .3rem }
.pips i { flex: 1; border-radius: 2px; background: var(--accent); transition: background .5s }
.pips .met { background: var(--grant) }
.track { overflow: hidden; border-radius: 2px; background: var(--accent) }
.track i { background: var(--general); transition: width .5s }
