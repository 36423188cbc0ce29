/* Where the panels go, and all that changes with the size of the window. No other sheet tests that.

   A window gets the full layout, and then each of these that fits it, in this order.

   Layout     The window is                          For example
   Medium     up to 1040 wide, or short              800 by 600, 768 by 1024, and any phone
   Small      narrow or short                        any phone
   Narrow     up to 760 wide                         390 by 800, 740 by 360
   Short      up to 520 high                         740 by 360, 568 by 320
   Sideways   short, and wider than it's high        740 by 360, 568 by 320
   Slim       up to 350 wide                         320 by 568
   Cramped    sideways or slim                       740 by 360, 320 by 568

   Each selector begins with `main`, so that it outranks the same one in a view's own sheet. */

/* Full: the instruments sit in the corners, over the stage. */
main {
  display: grid;
  grid-template:
    "progress tools tools tools" auto
    ". . planks pedal" 1fr
    "wheels coach steering pedal" auto / auto 1fr auto auto;
  gap: 0.6rem;
  padding: 1rem;
}

main .progress { grid-area: progress; place-self: start }
main .tools { grid-area: tools; place-self: start end }
main .wheels { grid-area: wheels; place-self: end start }
main .advice { grid-area: coach; place-self: end center }
main .plank-tools { grid-area: planks; place-self: end }
main .steering, main .see { grid-area: steering; align-self: end }
main .pedal, main .choose { grid-area: pedal; align-self: end }
main .toasts { --toasts-inset: 4.5rem 1rem auto auto }

/* Medium: the advice goes above the wheels, and the buttons say less. */
@media (max-width: 1040px), (max-height: 520px) {
  main {
    grid-template:
      "progress tools tools tools" auto
      ". . . pedal" 1fr
      "coach coach planks pedal" auto
      "wheels . steering pedal" auto / auto 1fr auto auto;
  }

  main .tools .words, main .words > kbd { display: none }
}

/* Small: the instruments shrink, and the steering moves to the left, for the other thumb. */
@media (max-width: 760px), (max-height: 520px) {
  main {
    grid-template:
      "progress progress progress" auto
      "wheels tools tools" auto
      ". . pedal" 1fr
      "coach coach pedal" auto
      "planks planks pedal" auto
      "steering . pedal" auto / auto 1fr auto;
    gap: 0.4rem;
    padding: 0.5rem;
  }

  main .progress {
    justify-self: stretch;
    justify-content: space-between;
    gap: 0.6rem;
    padding: 0.35rem 0.7rem;
  }

  main .progress dd { font-size: 1.05rem }
  main .advice { padding: 0.4rem 0.7rem; font-size: 0.92rem }
  main .wheels { align-self: start; width: 14rem; gap: 0.4rem 0.5rem; padding: 0.5rem }
  main .wheels li { gap: 0.35rem }
  main .tyre { width: 0.8rem }
  main .name { font-size: 0.55rem }
  main .footing { font-size: 0.76rem }
  main .figures { display: none }

  /* One notice fits here, clear of the buttons and the pedal. notices.stet has the same query. */
  main .toasts { --toasts-inset: 9.6rem 0.5rem auto auto }
}

/* Narrow. */
@media (max-width: 760px) {
  /* There's only room for a button that's about as narrow as the pedal. */
  main .choose { justify-self: end; width: 5.5rem; padding-inline: 0.5rem; white-space: normal }

  /* The menu fills a phone, so the car shows through it. */
  main .menu { padding: 1.2rem; background: rgb(38 28 20 / 0.88) }

  main .overhead > h2 { font-size: 1.4rem }
  main .ledger { display: grid; grid-template-columns: 1fr 1fr; width: 100% }
}

/* Short: the levers take less of the height. */
@media (max-height: 520px) {
  main .pedal .track { height: 40vh }
  main .steering { justify-self: start; padding: 0.5rem 0.8rem 0.2rem }
  main .see { justify-self: start }

  /* On the smallest phone, these come close to the car and its gauge. */
  @media (max-width: 600px) {
    main .plank-tools button { padding-inline: 0.55rem }
  }
}

/* Sideways: the instruments take three rows, and the picture's figures go beside it. */
@media (max-height: 520px) and (orientation: landscape) {
  main {
    grid-template:
      "progress progress tools tools" auto
      "wheels . planks pedal" 1fr
      "steering coach coach pedal" auto / auto 1fr auto auto;
  }

  main .progress { justify-self: start }
  main .toasts { --toasts-inset: 3.4rem 5.6rem auto auto; max-width: 16.8rem }

  main .overhead {
    width: min(96vw, (100dvh - 5rem) * var(--print-shape) + 18rem);
    padding: 0.7rem 1rem;
  }

  main .overhead[open] { grid-template-columns: minmax(0, 1fr) 15.5rem }
  main .overhead > h2 { grid-column: 1 / -1; font-size: 1.3rem }
  main .overhead .zoomable-buttons { inset: 0.5rem 1rem auto auto }
  main .ledger { display: grid; gap: 0.5rem 0.8rem }
}

/* Slim. */
@media (max-width: 350px) {
  main .steering { justify-self: start; padding: 0.5rem 0.8rem 0.2rem }
  main .overhead > h2 { font-size: 1.2rem }
}

/* Cramped. */
@media (max-width: 350px), (max-height: 520px) and (orientation: landscape) {
  main .progress dt { letter-spacing: 0 }
  main .advice { font-size: 0.85rem }

  /* The wheels' names don't fit the narrowest phones, and would hide the car on a sideways one. */
  main .wheels { width: 12.2rem; gap: 0.3rem; padding: 0.4rem 0.2rem }
  main .wheels li { align-items: center }
  main .tyre { height: 1.5rem }
  main .name { position: absolute; clip-path: inset(50%) }

  /* The picture only has room for two rows of buttons, which stay as tall as a finger. */
  main .below { row-gap: 0.6rem }
  main .ledger { grid-template-columns: auto auto }
  main .below .row { display: grid; grid-template-columns: auto auto; width: 100% }
  main .below button { padding-inline: 0.5rem; font-size: 0.875rem }
  main .below button:nth-child(3) { grid-column: 1 / -1 }
}
