.log { display: grid; grid-template-columns: repeat(auto-fill, minmax(min(26rem, 100%), 1fr)); gap: 0 2rem; outline: none }
li { display: flex; align-items: center; gap: .6rem; padding-block: .4rem; border-top: 1px solid var(--border); font-size: .9rem }
li p { flex: 1; overflow-wrap: anywhere }
small { display: block; color: var(--muted-foreground) }
.lapsed small { color: var(--warning) }
.lapsed .dot { box-shadow: inset 0 0 0 2px var(--warning-mark) }
