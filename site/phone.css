/* The layout on a phone, which is any screen up to the width on the next line. The other sheets lay
   out a wide screen, and come later, so a rule here that overrides one of theirs is more specific. */
@media (max-width: 60rem) {
  /* ## What's pinned, and the room that it takes
     From the top: the site's header, the bands' labels, then the bar as it scrolls, the controls and
     any messages. After changing what is in one of them, run src/phone_pinned.tests. */
  :root {
    --has-pinned-controls: yes; /* `keep_aim_in_view` in steel_bar.stet reads this. */

    --header-height: 3.25rem;
    --bands-height: 2.5rem; /* two lines of labels, with room to spare */
    --clearance: 0.25rem; /* between those and the picked section */
    --above-section: calc(var(--header-height) + var(--bands-height) + var(--clearance));

    --steel-height: 3.375rem;
    --section-height: calc(var(--steel-height) + 0.125rem); /* with room to spare */

    /* The controls have space above the forecast, between it and the buttons, and below those. */
    --controls-spacing: 0.625rem;
    --forecast-height: 5.375rem; /* when it wraps the most */
    --controls-height: calc(var(--forecast-height) + var(--move-button-height) + 3 * var(--controls-spacing));

    /* The messages get what's left once a section can be seen, but always enough for one. */
    --message-height: 2.75rem;
    --message-count: 0;
    --room-left: calc(100dvh - var(--above-section) - var(--section-height) - var(--controls-height));
    --messages-height: min(var(--message-count) * var(--message-height), max(var(--message-height), var(--room-left)));

    /* On an upright phone, the text takes more lines. */
    @media (max-width: 30rem) { --forecast-height: 8.375rem; --message-height: 4.25rem }
  }
  :root:has(#notices p, .toast) { --message-count: 1 }
  :root:has(#notices p + p) { --message-count: 2 }
  :root:has(#notices p + p + p) { --message-count: 3 }

  /* A picked section is scrolled clear of all that. The bands are only pinned if there's the height. */
  .steel-bar .section {
    scroll-margin-top: calc(var(--header-height) + var(--clearance));
    scroll-margin-bottom: calc(var(--controls-height) + var(--messages-height));
  }
  @media (min-height: 30rem) {
    .steel-bar .bands { position: sticky; top: var(--header-height); z-index: 2; background: var(--card) }
    .steel-bar .section { scroll-margin-top: var(--above-section) }
  }

  /* ## The header */
  .shell > header { height: var(--header-height) }

  /* The site's title has to fit in two lines, even in a touch screen's larger text. */
  @media (max-width: 30rem) {
    .shell > header, .shell > header .row { column-gap: 0.25rem }
    .shell > header .small { padding-inline: 0.375rem }
    .brand { font-size: 0.9375rem; line-height: 1.1 }
  }

  /* ## The controls
     The bar can be taller than the screen, so they're pinned to keep the buttons in reach. */
  .bench .controls {
    position: sticky;
    bottom: var(--messages-height);
    z-index: 2;
    row-gap: var(--controls-spacing);
    padding-block: var(--controls-spacing);
    font-size: 0.875rem;

    .row { flex: 1 1 100%; flex-wrap: nowrap }
    button { flex: 1; min-width: 0; padding-inline: 0.375rem; font-size: 0.875rem; line-height: 1.15; white-space: normal }

    @media (max-width: 22rem) {
      button { font-size: 0.8125rem }
      button svg { display: none }
    }
  }

  /* ## The messages
     They get a strip along the foot, for the controls to stand on. It scrolls if they don't fit. */
  :root:has(.controls) {
    #notices { inset: auto 0 0; width: auto; max-width: none; height: var(--messages-height); max-height: none; padding-inline: 0.75rem; border-radius: 0; box-shadow: none }
    #notices:has(p) { display: flex; flex-direction: column }
    #notices p:last-child { order: -1 }
    .toasts { --toasts-inset: auto 0 0; width: auto }
    .toast:not(:last-child) { display: none }
    .toast { width: auto; max-width: none; border-radius: 0; box-shadow: none }
    #notices p, .toast { flex: none; align-items: center; min-height: var(--message-height); margin: 0; padding-block: 0.125rem; font-size: 0.8125rem; line-height: 1.3 }
  }

  /* ## The bar
     It stands on end, so that twelve sections still fit. */
  .bench .steel-bar {
    flex-direction: column;
    --rise: row;

    .section, .bands { flex: none; grid-template: "tag steel gauge" auto / 4.75rem 3.75rem minmax(0, 1fr); gap: 0.5rem; padding: 0 0.375rem 0 0 }
    .tag { align-content: center; justify-items: start; gap: 0.125rem }
    .steel { height: var(--steel-height) }
    .section .gauge { width: 100%; height: 1.375rem; align-self: center }
    .band i { margin: 1px }
    .bands { font-size: min(0.75rem, 3.125vw); line-height: 1.3 }
    .bands .band { flex-direction: column; gap: 0; margin: 0; padding: 0 0 0.125rem; border: 0; border-bottom: 3px solid var(--temper) }
    .heat { font-size: 1.375rem }
    .color { font-size: 0.6875rem }
    .seal { inset: 0.25rem -0.375rem auto auto; width: 1.25rem; height: 1.25rem }
    .section:first-of-type .steel { border-radius: 8px 8px 0 0 }
    .section:last-of-type .steel { border-radius: 0 0 8px 8px }

    /* On an upright phone the tag goes above the gauge, which is then wide enough for the bands' labels. */
    @media (max-width: 30rem) {
      .section, .bands { grid-template: "steel tag" auto "steel gauge" auto / 3.25rem minmax(0, 1fr); gap: 0 0.5rem }
      .tag { display: flex; align-items: center; justify-content: space-between; gap: 0.5rem; padding: 0.125rem 0 0 0.125rem }
      .wanted { flex: none; padding-block: 0 }
      .section .gauge { height: 1.125rem; align-self: start }
    }
  }

  /* ## The narrowest phones
     The bar needs the bench's margins, and the standings have six columns to fit. */
  @media (max-width: 24rem) {
    .bench { padding-inline: 0.5rem }
    main .standings :is(th, td) { padding-inline: 0.1875rem }
    main .standings td.wrap { max-width: 4rem }
  }
}
