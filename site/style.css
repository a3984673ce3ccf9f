@import "stet/look";

@palette { color: #17635a; gray: warm }

:root {
  --font-heading: "Iowan Old Style", Charter, Georgia, "Liberation Serif", serif;
  --font-size: 15px;
  --radius: 8px;
  --paper: light-dark(#f7f5f0, #151413);

  /* The toasts are placed by these too, in news_list.css. */
  --screen-width: 92rem;
  --requirements-width: 16rem;

  /* Each verdict, and each part of a combined match, has one color wherever it's drawn. */
  --grant: var(--success-mark);
  --general: light-dark(#d9a033, #d9ab52);
  --refuse: light-dark(#8d8782, #7d7873);
  --part-0: light-dark(#2f62b8, #8fb4f5);
  --part-1: light-dark(#8c42ad, #d3a2ec);
}

@media screen { body, .shell { background: var(--paper) } }
h1 { font-size: 1.9rem; line-height: 1.15 }
h2 { font-size: 1.2rem }
h1, h2 { font-family: var(--font-heading) }
h1, h2, h3, p { margin: 0 }

.shell > header { padding-inline: max(clamp(.75rem, 2vw, 1.75rem), 50% - 44.25rem) }
.tools { --gap: .15rem; flex-wrap: nowrap }
@media (max-width: 54rem) { .students .wide-only { display: none } }
.brand { font-family: var(--font-heading); font-size: 1.15rem }

.screen {
  display: grid;
  grid-template-columns: minmax(0, 1fr);
  align-content: start;
  gap: 1rem;
  box-sizing: border-box;
  width: 100%;
  max-width: var(--screen-width);
  margin-inline: auto;
  padding: 1.1rem clamp(.75rem, 2vw, 1.75rem) 3rem;
}

.panel {
  min-width: 0;
  padding: 1rem 1.15rem;
  border: 1px solid var(--border);
  border-radius: 12px;
  background: var(--card);
}
.panel tr { --row-background: var(--card) }

.heading { display: flex; flex-wrap: wrap; align-items: center; justify-content: space-between; gap: .5rem 1.5rem }
.heading p { color: var(--muted-foreground) }
.panel > .heading { align-items: baseline; margin-bottom: .6rem }
.panel > .heading p { font-size: .875rem }

.eyebrow {
  color: var(--muted-foreground);
  font: 600 .72rem/1.4 var(--font-sans);
  letter-spacing: .06em;
  text-transform: uppercase;
}

.bare { margin: 0; padding: 0; list-style: none }

.dot { display: inline-block; flex: none; width: .6rem; height: .6rem; border-radius: 50% }
i.grant { background: var(--grant) }
i.general { background: var(--general) }
i.over-cap { background: repeating-linear-gradient(135deg, var(--general) 0 2px, transparent 2px 5px) }
i.refuse { background: var(--refuse) }

.bar { display: flex; height: .5rem; margin-block: .4rem; overflow: hidden; border-radius: 1rem; background: var(--accent) }

.course-cell { padding-block: .35rem; overflow-wrap: anywhere }
.course-cell small { display: block; color: var(--muted-foreground); font-size: .8rem; font-weight: 400 }
.course-cell p { margin-top: .25rem; font-size: .8rem; font-weight: 400 }
.spending { width: 100%; min-width: 9rem }

.unreadable { margin: 1rem 1rem 0 }

.form-dialog { width: 38rem; max-width: calc(100vw - 1.5rem) }
.form-dialog form { max-width: none }
.choices { justify-content: end }
.form-dialog .apart { margin-inline-end: auto }
.fields { display: grid; grid-template-columns: repeat(3, minmax(0, 1fr)); align-items: end; gap: .9rem .75rem }
.fields .double { grid-column: span 2 }
.fields :is(input, select) { width: 100%; min-width: 0 }
.field { display: grid; gap: .35rem }

@media print { .shell > header, .unreadable, .toasts { display: none } }
