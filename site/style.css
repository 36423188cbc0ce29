@import "stet/look";

@palette { color: #e8b04a; gray: warm }

:root {
  --font-heading: "Iowan Old Style", "Palatino Linotype", Palatino, Georgia, serif;
  --cream: #f4e9d2;
  --faded: #c4b294;
  --leather: #261c14;
  --worn: #463424;
  --soot: #0e0a07;
  --good: #a9d178;
  --caution: #f0bd55;
  --trouble: #ff8566;
}

body { margin: 0; overflow: hidden; background: var(--leather) }

.stage { position: absolute; inset: 0; width: 100%; height: 100%; object-fit: cover }

/* The instruments sit in the corners, over the stage. */
main {
  position: fixed;
  inset: 0;
  display: grid;
  grid-template:
    "progress tools tools tools" auto
    ". . planks pedal" 1fr
    "wheels coach steering pedal" auto / auto 1fr auto auto;
  gap: 0.6rem;
  padding: 1rem;
  color: var(--cream);
  font-variant-numeric: tabular-nums;
  -webkit-user-select: none;
  user-select: none;
}

.panel {
  position: relative;
  border: 1px solid rgb(244 233 210 / 0.16);
  border-radius: 0.8rem;
  background: rgb(38 28 20 / 0.92);
  box-shadow: 0 2px 8px rgb(20 12 6 / 0.35);
}

button.panel { color: var(--cream) }
button.panel:hover { background: var(--worn) }

/* The small capitals that name a figure, a wheel or a lever. */
.caption {
  font-size: 0.66rem;
  letter-spacing: 0.08em;
  text-transform: uppercase;
  color: var(--faded);
}

/* A tap never joins another finger in a pinch, or another tap in a zoom. */
button.panel, .toast button { touch-action: none }

/* A finger lands on the button itself, and not on an icon that may be gone when it's lifted. */
button * { pointer-events: none }

kbd.shortcut kbd {
  border: 1px solid #7a6448;
  background: var(--worn);
  color: var(--cream);
  font-weight: 700;
}

.toasts { --toasts-inset: 4.5rem 1rem auto auto }

.progress { grid-area: progress; place-self: start }
.advice { grid-area: coach; place-self: end center }
.wheels { grid-area: wheels; place-self: end start }

@media (max-width: 1040px) {
  main {
    grid-template:
      "progress tools tools tools" auto
      ". . . pedal" 1fr
      "coach coach planks pedal" auto
      "wheels . steering pedal" auto / auto 1fr auto auto;
  }
}

/* On a small screen the steering moves to the left, for the other thumb. */
@media (max-width: 760px), (max-height: 520px) {
  main {
    grid-template:
      "progress progress progress" auto
      "wheels tools tools" auto
      ". . pedal" 1fr
      "coach coach pedal" auto
      "planks planks pedal" auto
      "steering . pedal" auto / auto 1fr auto;
    gap: 0.4rem;
    padding: 0.5rem;
  }

  .progress { justify-self: stretch }
  .wheels { align-self: start }

  /* One notice fits here, clear of the buttons and the pedal. */
  .toasts { --toasts-inset: 9.6rem 0.5rem auto auto }
}

@media (max-height: 520px) and (orientation: landscape) {
  main {
    grid-template:
      "progress progress tools tools" auto
      "wheels . planks pedal" 1fr
      "steering coach coach pedal" auto / auto 1fr auto auto;
  }

  .progress { justify-self: start }
  .toasts { --toasts-inset: 3.4rem 5.6rem auto auto; max-width: 16.8rem }
}
