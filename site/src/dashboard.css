.progress { display: flex; gap: 1.4rem; margin: 0; padding: 0.55rem 1.1rem }
.progress div { display: grid }
.caption { white-space: nowrap }

.progress dd {
  margin: 0;
  font-size: 1.35rem;
  font-weight: 600;
  line-height: 1.2;
  white-space: nowrap;
}

.compass {
  display: inline-grid;
  margin-left: 0.3rem;
  vertical-align: -0.12em;
  color: var(--caution);
}

.water dd { color: #9fd6d2 }

.advice {
  max-width: 28rem;
  margin: 0;
  padding: 0.6rem 1rem;
  font: italic 1.05rem/1.3 var(--font-heading);
  text-align: center;
  text-wrap: balance;
}

.advice.urgent { border-color: var(--trouble); color: #ffd0c2 }

.wheels {
  display: grid;
  grid-template-columns: 1fr 1fr;
  gap: 0.6rem 0.9rem;
  width: 22.5rem;
  margin: 0;
  padding: 0.75rem 0.9rem;
  list-style: none;
}

.wheels li { display: flex; gap: 0.55rem; margin: 0; --tone: var(--good) }
.wheels li.soft { --tone: var(--caution) }
.wheels li.spinning { --tone: var(--trouble) }
.wheels div { display: grid; line-height: 1.25; white-space: nowrap }

/* The left wheels' words face outward, so that the four tyres stand as they do on the car. */
.wheels li:nth-child(odd) { flex-direction: row-reverse; text-align: right }

.tyre {
  display: flex;
  flex: none;
  align-items: end;
  width: 1.15rem;
  overflow: hidden;
  border: 2px solid var(--soot);
  border-radius: 0.4rem;
  background: var(--soot);
  outline: 1px solid var(--tone);
}

.tyre span { flex: 1; background: var(--tone) }
.footing { color: var(--tone) }
.figures { font-size: 0.76rem }

@media (max-width: 760px), (max-height: 520px) {
  .progress { justify-content: space-between; gap: 0.6rem; padding: 0.35rem 0.7rem }
  .progress dd { font-size: 1.05rem }
  .advice { padding: 0.4rem 0.7rem; font-size: 0.92rem }
  .wheels { width: 14rem; gap: 0.4rem 0.5rem; padding: 0.5rem }
  .wheels li { gap: 0.35rem }
  .tyre { width: 0.8rem }
  .name { font-size: 0.55rem }
  .footing { font-size: 0.76rem }
  .figures { display: none }
}

/* The wheels' names don't fit the narrowest phones, and would hide the car on a sideways one. */
@media (max-width: 350px), (max-height: 520px) and (orientation: landscape) {
  .progress dt { letter-spacing: 0 }
  .wheels { width: 12.2rem; gap: 0.3rem; padding: 0.4rem 0.2rem }
  .wheels li { align-items: center }
  .tyre { height: 1.5rem }
  .name { position: absolute; clip-path: inset(50%) }
  .advice { font-size: 0.85rem }
}

/* Forced colors would leave the gauges empty. */
@media (forced-colors: active) {
  .tyre { forced-color-adjust: none }
}
