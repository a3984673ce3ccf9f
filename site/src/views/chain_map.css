.legend { display: flex; gap: 1.1rem }
.legend span { display: flex; align-items: center; gap: .4rem }
.legend span::before { content: ""; border-radius: 1rem }
.key-longest::before { width: 1.2rem; height: 3px; background: var(--ring) }
.key-waiting::before { width: 8px; height: 8px; background: var(--part-0) }

.scroller { overflow-x: auto }
.map { position: relative; display: flex }
.column { flex: 1 1 0; min-width: 0; padding-top: 4px; text-align: center; transition: height .6s }
.column:first-child { border-radius: var(--radius); background: var(--muted) }
.column small { display: block; margin-top: 1rem; color: var(--muted-foreground) }
.saved {
  border-radius: var(--radius);
  background: repeating-linear-gradient(135deg, var(--success-soft) 0 8px, transparent 8px 14px);
  clip-path: inset(0 3px round var(--radius));
  animation: fade-in .9s;
}
.saved .eyebrow { color: var(--success) }

.drawing { position: absolute; inset: 32px 0 0 }
svg { position: absolute; width: 100%; height: 100% }
path { fill: none; stroke: var(--input); stroke-width: 1; vector-effect: non-scaling-stroke; animation: fade-in .3s .45s backwards }
path.longest { stroke: var(--ring); stroke-width: 2.5 }

/* The box's width and height match `margin` and `box_height` in chain_layout.stet. */
.spot { position: absolute; top: 0; left: 0; transition: translate .6s cubic-bezier(.5, 0, .2, 1) }
.course {
  position: relative;
  display: grid;
  grid-template-columns: minmax(0, 1fr);
  align-content: center;
  gap: 0;
  box-sizing: border-box;
  width: 80%;
  height: 38px;
  min-height: 0;
  margin-inline: 10%;
  padding: 0 7px;
  border: 1px solid var(--border);
  border-radius: 6px;
  background: var(--card);
  color: var(--foreground);
  line-height: 1.2;
  text-align: start;
  opacity: 1;
}
.course:disabled { cursor: default }
.course > * { overflow: hidden; text-overflow: ellipsis; white-space: nowrap }
.course b { font-size: 12.5px }
.course small { color: var(--muted-foreground); font-size: 11.5px }
.course:enabled::after { content: ""; position: absolute; top: 5px; right: 5px; width: 8px; height: 8px; border-radius: 50%; background: var(--part-0) }
.course:enabled:hover { border-color: var(--part-0) }
.longest .course { border-color: var(--ring); background: var(--selected) }
.granted .course { height: 24px; border-color: transparent; background: var(--success); color: var(--card); text-align: center }
.course[aria-current="true"] { box-shadow: 0 0 0 2px var(--card), 0 0 0 4px var(--part-0) }

@keyframes fade-in { from { opacity: 0 } }
@media (prefers-reduced-motion) {
  .spot, .column { transition: none }
  path, .saved { animation: none }
}
