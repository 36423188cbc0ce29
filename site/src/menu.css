.menu {
  width: min(29rem, 100vw);
  max-width: none;
  padding: 1.2rem 2rem;
  align-content: safe center;
  gap: 0.9rem;
  color: var(--cream);
  background: var(--leather);
}

.menu[open] { display: grid }
.menu > * { margin: 0 }
.menu::backdrop { background: none; backdrop-filter: none }

h1 { font: 700 2.5rem/1 var(--font-heading); letter-spacing: -0.02em; text-wrap: balance }
.story { font: italic 1.08rem/1.4 var(--font-heading); color: var(--faded) }

.lakes { display: grid; gap: 0.5rem; padding: 0; list-style: none }
.lakes li { margin: 0 }

.lakes button {
  display: grid;
  grid-template-columns: 1fr auto;
  align-items: baseline;
  gap: 0.1rem 1rem;
  width: 100%;
  padding: 0.5rem 0.9rem;
  border: 1px solid #5a4630;
  border-radius: 0.6rem;
  background: #35281c;
  text-align: left;
}

.lakes button:hover { border-color: var(--caution); background: var(--worn) }
.lakes strong { font: 700 1.2rem var(--font-heading) }
.lakes small { grid-column: 1 / -1; color: var(--faded) }
.best { color: var(--caution) }

.how { display: grid; grid-template-columns: auto 1fr; gap: 0.5rem 1rem; font-size: 0.9rem }
.how dt { font-weight: 600; color: var(--caution) }
.how dd { margin: 0 }
