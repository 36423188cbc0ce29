/* The dialog is as wide as it can be while the whole picture fits the window's height. */
.overhead {
  width: min(96vw, max(34rem, (100dvh - 13rem) * 1.69 + 2.5rem));
  max-width: none;
  max-height: 98dvh;
  padding: 1.1rem 1.25rem;
  gap: 0.8rem;
  color: var(--cream);
  background: var(--leather);
}

.overhead[open] {
  display: grid;
  grid-template-columns: minmax(0, 1fr);
  grid-auto-rows: max-content;
}

.overhead > *, .overhead > :global(.zoomable) { margin: 0 }

/* The zoom buttons go in the dialog's corner, beside the heading, and not in the picture's. */
.overhead :global(.zoomable) { position: static }
.overhead :global(.zoomable-buttons) { inset: 1rem 1.25rem auto auto }
.overhead > h2 { margin-right: 7rem }

h2 { font: 700 1.7rem/1.1 var(--font-heading) }
.badge { margin-left: 0.5rem; font-family: var(--font-sans); vertical-align: middle }
canvas { display: block; width: 100%; height: auto }

.below {
  display: flex;
  flex-wrap: wrap;
  align-items: center;
  justify-content: space-between;
  gap: 0.8rem 1.5rem;
}

.ledger { display: flex; flex-wrap: wrap; gap: 0.5rem 1.1rem; margin: 0 }
.ledger div { display: grid; line-height: 1.25 }
.ledger dd { margin: 0; font-size: 1.15rem; font-weight: 600 }

@media (max-width: 760px) {
  h2 { font-size: 1.4rem }
  .ledger { display: grid; grid-template-columns: 1fr 1fr; width: 100% }
}

/* On a phone that's held sideways, the figures go beside the picture. */
@media (max-height: 520px) and (orientation: landscape) {
  .overhead { width: min(96vw, (100dvh - 5rem) * 1.69 + 18rem); padding: 0.7rem 1rem }
  .overhead[open] { grid-template-columns: minmax(0, 1fr) 15.5rem }
  .overhead :global(.zoomable-buttons) { inset: 0.5rem 1rem auto auto }
  h2 { grid-column: 1 / -1; font-size: 1.3rem }
  .ledger { display: grid; grid-template-columns: auto auto; gap: 0.5rem 0.8rem }
}

@media (max-width: 350px) {
  h2 { font-size: 1.2rem }
  .ledger { grid-template-columns: auto auto }
}

/* The smallest screens only have room for two rows of buttons, which stay as tall as a finger. */
@media (max-width: 350px), (max-height: 520px) and (orientation: landscape) {
  .below { row-gap: 0.6rem }
  .row { display: grid; grid-template-columns: auto auto; width: 100% }
  .row button { padding-inline: 0.5rem; font-size: 0.875rem }
  .row button:nth-child(3) { grid-column: 1 / -1 }
}
