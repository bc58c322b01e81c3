/* All that changes on a phone or in a small window. This sheet is read before the others, so each
   selector names an ancestor too, which lets it override theirs. */

/* A screen is small if it's upright, or too narrow for the wide panel beside a good bubble, or a
   touch screen that's too low for that panel. There, with buttons for a finger, the wide panel's
   forecast ends 593 pixels down. */
@media (orientation: portrait), (max-width: 960px), (pointer: coarse) and (max-height: 592px) {
  body > main {
    /* The heights of what's needed for a move, from the top down. An upright phone adds them up. */
    --title-height: 1rem;
    --count-height: 1.75rem;
    --progress-height: 1rem;
    --emblem-height: 2.2rem;
    --tile-padding: 0.3rem;
    --outlook-height: 9.125rem;
    --row-gap: 0.375rem;

    /* The panel gives up room to the bubble. */
    grid-template-columns: minmax(0, 100dvh) 19rem;
    gap: 0 0.5rem;
    padding-inline: 0 0.5rem;
  }

  main .stage { padding: 0.25rem }
  main .sidebar { padding-top: 0 }
  main .panel:has(.building) { gap: 0 }
  main .panel:has(.building) > .notices { gap: var(--row-gap); padding-bottom: var(--row-gap) }
  main .notices > .alert { padding: 0.3rem 0.65rem; font-size: 0.8125rem; line-height: 1.125rem }
  main .tap-again { padding-block: 0.1rem; font-size: 0.8125rem }

  /* What's needed for each move comes first. */
  main .building {
    grid-template-columns: minmax(0, 1fr) auto;
    grid-template-areas:
      "title steps"
      "count steps"
      "progress progress"
      "tray tray"
      "outlook outlook"
      "report report"
      "rule rule"
      "endings endings"
      "rival rival"
      "goals goals"
      "legend legend";
    gap: var(--row-gap);
  }

  .building :is(header, .buttons, .population) { display: contents }

  /* The title and the count have no gap, and together are as high as the buttons beside them. */
  .building h1 { grid-area: title; margin-bottom: calc(-1 * var(--row-gap)); font-size: 0.75rem; line-height: var(--title-height) }
  .building .count { grid-area: count; line-height: 1 }
  .building .count strong { font-size: var(--count-height) }
  .building .steps { grid-area: steps; align-items: center }
  .building .steps button { flex-direction: column; gap: 0; min-width: 3.125rem; padding: 0.15rem 0.25rem; font-size: 0.8125rem; line-height: 1rem }

  .building .progress { display: flex; grid-area: progress; gap: 0.6rem; align-items: center }
  .building .rank { font-size: 0.75rem; line-height: var(--progress-height) }
  .building .meter { flex: 1 }
  .building .wished { display: flex; font-size: var(--progress-height) }

  .building .tray { grid-area: tray; grid-template-columns: repeat(2, minmax(0, 1fr)) minmax(0, 1.4fr); gap: 0.375rem }

  .building .tile {
    grid-template-columns: minmax(0, var(--emblem-height)) auto;
    justify-items: start;
    padding: var(--tile-padding) 0.5rem var(--tile-padding) 0;
    font-size: 0.8125rem;
    line-height: calc(var(--emblem-height) / 2);
    white-space: nowrap;
  }

  .building .tile small { font-size: 0.75rem; line-height: inherit }
  .building .emblem { grid-row: span 2; width: 100%; height: var(--emblem-height); object-fit: cover }

  /* This has room for a headline, six copies and a line about wishes. */
  .building .outlook {
    grid-area: outlook;
    grid-template-columns: minmax(0, 1fr);
    gap: 0;
    min-height: var(--outlook-height);
    padding: 0.375rem 0.65rem;
    container-type: inline-size;
  }

  .outlook h2 { font-size: 0.875rem; line-height: 1.25rem }

  /* Each copy keeps to one line. If a wide font leaves no room, the ground's name gives way. */
  .outlook .copy {
    grid-template-columns: 5.4em minmax(0, 6.8em) 1fr auto;
    font-size: min(0.8125rem, 4.4cqi);
    line-height: 1rem;
  }

  .outlook .ground { overflow: hidden }
  .outlook .swatch { width: 0.75rem; height: 0.75rem; margin-inline-start: 1px }
  .outlook .fate { white-space: nowrap }
  .outlook .omen { margin: 0; font-size: min(0.8125rem, 4.2cqi); line-height: 1rem }
  .outlook :is(.lifting p, .refusal) { font-size: 0.8125rem; line-height: 1.125rem }

  .building .report { grid-area: report; min-height: 2.25rem; margin: 0; font-size: 0.875rem; line-height: 1.125rem }
  .building .rule { grid-area: rule; margin: 0 }
  .building .endings { grid-area: endings; margin-block: 0.4rem }
  .building .to-beat { grid-area: rival; font-size: 0.875rem; line-height: 1.125rem }
  .building .goals { grid-area: goals; margin-bottom: 0.4rem }
  .building footer { grid-area: legend }
}

/* There's one column on an upright screen, and on one that's narrower than a sideways phone. */
@media (orientation: portrait), (max-width: 567px) {
  body > main {
    --column: min(100vw, 44rem, max(65dvh, 24rem));
    --panel-top: 0.25rem;
    grid-template-columns: minmax(0, var(--column));
    align-content: start;
    padding: 0;
  }

  main .stage {
    position: relative;
    height: auto;
    padding: 0.25rem 0 0;
  }

  /* The whole bubble shows, however low the window is. */
  main .globe { justify-self: center; width: min(100%, 100dvh - var(--control-height) - 0.65rem) }

  /* The toolbar goes above the bubble, and the panel below it. */
  main .sidebar { display: contents }
  main .sidebar > nav { order: -1; padding: 0.4rem 0.5rem 0 1rem }
  main .panel { padding: var(--panel-top) 1rem 2rem }
}

/* An upright phone gives the bubble what the toolbar, the notices and the controls leave. The space
   around the toolbar goes first. Below this height, the bubble would be too small to aim at. */
@media (orientation: portrait) and (min-height: 34rem) {
  main:has(.building) {
    /* A tile in the tray also has two borders, from tray.css. */
    --tray-height: calc(var(--emblem-height) + 2 * var(--tile-padding) + 0.125rem);

    /* From the foot of the bubble to the foot of the forecast, less the notices. */
    --controls: calc(
      var(--panel-top) + var(--title-height) + var(--count-height) + var(--progress-height)
      + var(--tray-height) + var(--outlook-height) + 3 * var(--row-gap)
    );

    --room: calc(100dvh - var(--control-height) - var(--notices) - var(--controls));
    --spare: calc(var(--room) - var(--column));

    .sidebar > nav { padding-top: clamp(0rem, var(--spare), 0.4rem) }
    .stage { padding-top: clamp(0rem, var(--spare) - 0.4rem, 0.25rem) }
    .globe { width: min(100%, var(--room)) }
  }
}

/* A sideways phone moves the notices above the bubble where they would push the forecast off the
   screen. Its last line ends 345 pixels down under a notice of one line, 363 under a broken link's
   two lines, and 397 under both notices. A media query can't use a variable, so if the heights at
   the top of this sheet change, these have to be measured again. */
@media (orientation: landscape) and (min-width: 568px) and (max-height: 397px) {
  main:has(.building) {
    position: relative;

    /* This is a switch. It's blank where it's on, and elsewhere the two that use it are unset. */
    @media (max-height: 345px) { --if-crowded: ; }
    @media (max-height: 363px) { &:has(.broken-link) { --if-crowded: ; } }
    &:has(.alert + .alert) { --if-crowded: ; }

    .notices {
      --position: var(--if-crowded) absolute;
      position: var(--position, static);
      grid-area: 1 / 1 / 2 / 2;
      inset: 0.25rem 0.25rem auto;
    }

    .stage { --above: var(--if-crowded) var(--notices); padding-top: calc(0.25rem + var(--above, 0px)) }
    .globe { justify-self: center; width: min(100%, 100dvh - 0.5rem - var(--above, 0px)) }
  }
}
