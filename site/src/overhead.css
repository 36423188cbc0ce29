/* The dialog is as wide as it can be while the whole picture fits the window's height. */
.overhead {
  --print-shape: 1.69; /* The print's width, over its height. */
  width: min(96vw, max(34rem, (100dvh - 13rem) * var(--print-shape) + 2.5rem));
  max-width: none;
  max-height: 98dvh;
  padding: 1.1rem 1.25rem;
  gap: 0.8rem;
  color: var(--cream);
  background: var(--leather);
}

.overhead[open] {
  display: grid;
  grid-template-columns: minmax(0, 1fr);
  grid-auto-rows: max-content;
}

.overhead > *, .overhead > :global(.zoomable) { margin: 0 }

/* The zoom buttons go in the dialog's corner, beside the heading, and not in the picture's. */
.overhead :global(.zoomable) { position: static }
.overhead :global(.zoomable-buttons) { inset: 1rem 1.25rem auto auto }
.overhead > h2 { margin-right: 7rem }

h2 { font: 700 1.7rem/1.1 var(--font-heading) }
.badge { margin-left: 0.5rem; font-family: var(--font-sans); vertical-align: middle }
canvas { display: block; width: 100%; height: auto }

.below {
  display: flex;
  flex-wrap: wrap;
  align-items: center;
  justify-content: space-between;
  gap: 0.8rem 1.5rem;
}

.ledger { display: flex; flex-wrap: wrap; gap: 0.5rem 1.1rem; margin: 0 }
.ledger div { display: grid; line-height: 1.25 }
.ledger dd { margin: 0; font-size: 1.15rem; font-weight: 600 }
