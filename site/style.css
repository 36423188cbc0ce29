/* What the views share. Each has its own sheet too, and layouts.css fits them to the window. */
@import "stet/look";
@import "./layouts.css";

@palette { color: #e8b04a; gray: warm }

:root {
  --font-heading: "Iowan Old Style", "Palatino Linotype", Palatino, Georgia, serif;
  --cream: #f4e9d2;
  --faded: #c4b294;
  --leather: #261c14;
  --worn: #463424;
  --soot: #0e0a07;
  --good: #a9d178;
  --caution: #f0bd55;
  --trouble: #ff8566;
}

body { margin: 0; overflow: hidden; background: var(--leather) }

.stage { position: absolute; inset: 0; width: 100%; height: 100%; object-fit: cover }

main {
  position: fixed;
  inset: 0;
  color: var(--cream);
  font-variant-numeric: tabular-nums;
  -webkit-user-select: none;
  user-select: none;
}

.panel {
  position: relative;
  border: 1px solid rgb(244 233 210 / 0.16);
  border-radius: 0.8rem;
  background: rgb(38 28 20 / 0.92);
  box-shadow: 0 2px 8px rgb(20 12 6 / 0.35);
}

button.panel { color: var(--cream) }
button.panel:hover { background: var(--worn) }

/* The small capitals that name a figure, a wheel or a lever. */
.caption {
  font-size: 0.66rem;
  letter-spacing: 0.08em;
  text-transform: uppercase;
  color: var(--faded);
}

/* A tap never joins another finger in a pinch, or another tap in a zoom. */
button.panel, .toast button { touch-action: none }

/* A finger lands on the button itself, and not on an icon that may be gone when it's lifted. */
button * { pointer-events: none }

kbd.shortcut kbd {
  border: 1px solid #7a6448;
  background: var(--worn);
  color: var(--cream);
  font-weight: 700;
}
