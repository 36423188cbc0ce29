.tools { display: flex; flex-wrap: wrap; justify-content: end; gap: 0.4rem }
.plank-tools { display: flex; gap: 0.4rem }

button { min-height: 2.75rem; padding-inline: 0.8rem }
button[aria-disabled="true"] { opacity: 1 }
button[aria-disabled="true"] > * { opacity: 0.4 }
.words { display: flex; align-items: center; gap: 0.5rem }

/* The tractor's button keeps its size when its words change, so a second press finds it. */
.tractor .words { min-width: 5.4rem; justify-content: space-between }
button.tractor.coming { background: var(--caution); color: var(--leather) }
