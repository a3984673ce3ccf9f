/* Where the toasts go. There are three cases, and only one applies at a time. A confirmation is a
   toast whose data-kind is success, as news.stet says.

   56rem and 76rem are the widths at which Decide gains a column in decide.css, and have to change
   with those. The heights are measured from the header and from Decide's heading. */
.news {
  --screen-edge: calc(50% - var(--screen-width) / 2);
  --on-a-phone: 4rem 1rem auto auto;

  /* Over the student's name, stopping short of the figures and of the question below. */
  --name-top: 2.75rem;
  --name-height: 5.7rem;
  --over-the-name: var(--name-top) auto auto max(.25rem, var(--screen-edge) + 1rem);
  --name-width: clamp(20rem, 100vw - 37rem, 44rem);
}

/* 1. Away from Decide, they keep off the buttons at the end of each row. */
.elsewhere {
  @media (width <= 40rem) { --toasts-inset: var(--on-a-phone) }
  @media (width > 40rem) { --toasts-inset: auto auto 1rem 1rem }
}

/* On Decide only the latest confirmation shows, since the log has the other verdicts. */
.deciding :global(.toast[data-kind=success] ~ [data-kind=success]) { display: none }

/* 2. On Decide, with just a confirmation. In a wide window it fits in the header, after the links. */
.deciding:not(:has(:global(.toast:not([data-kind=success])))) {
  @media (width <= 40rem) { --toasts-inset: var(--on-a-phone) }
  @media (40rem < width <= 76rem) { --toasts-inset: var(--over-the-name); width: var(--name-width) }
  @media (width > 76rem) { --toasts-inset: 0 auto auto max(40rem, 50% - 4.5rem); width: 20rem }
}

/* 3. On Decide, with other news. There can be any amount, so it scrolls, with the warnings first.
   In a wide window it has room over the requirements. The list has a max-height in its style
   attribute, which only !important overrides. */
.deciding:has(:global(.toast:not([data-kind=success]))) {
  display: grid;
  overflow-y: auto;
  font-size: .85rem;

  @media (width <= 56rem) { --toasts-inset: var(--name-top) .25rem auto; width: auto }
  @media (56rem < width <= 76rem) { --toasts-inset: var(--over-the-name); width: var(--name-width) }
  @media (width <= 76rem) { max-height: var(--name-height) !important }
  @media (width > 76rem) {
    --toasts-inset: 9rem max(.5rem, var(--screen-edge) + .5rem) auto auto;
    width: calc(var(--requirements-width) + 1.5rem);
    max-height: calc(100dvh - 10rem) !important;
  }
}
.deciding :global(.toast[data-kind=warning]) { order: -1 }
