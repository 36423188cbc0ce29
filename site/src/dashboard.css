.progress { display: flex; gap: 1.4rem; margin: 0; padding: 0.55rem 1.1rem }
.progress div { display: grid }
.caption { white-space: nowrap }

.progress dd {
  margin: 0;
  font-size: 1.35rem;
  font-weight: 600;
  line-height: 1.2;
  white-space: nowrap;
}

.compass {
  display: inline-grid;
  margin-left: 0.3rem;
  vertical-align: -0.12em;
  color: var(--caution);
}

.water dd { color: #9fd6d2 }

.advice {
  max-width: 28rem;
  margin: 0;
  padding: 0.6rem 1rem;
  font: italic 1.05rem/1.3 var(--font-heading);
  text-align: center;
  text-wrap: balance;
}

.advice.urgent { border-color: var(--trouble); color: #ffd0c2 }

.wheels {
  display: grid;
  grid-template-columns: 1fr 1fr;
  gap: 0.6rem 0.9rem;
  width: 22.5rem;
  margin: 0;
  padding: 0.75rem 0.9rem;
  list-style: none;
}

.wheels li { display: flex; gap: 0.55rem; margin: 0; --tone: var(--good) }
.wheels li.soft { --tone: var(--caution) }
.wheels li.spinning { --tone: var(--trouble) }
.wheels div { display: grid; line-height: 1.25; white-space: nowrap }

/* The left wheels' words face outward, so that the four tyres stand as they do on the car. */
.wheels li:nth-child(odd) { flex-direction: row-reverse; text-align: right }

.tyre {
  display: flex;
  flex: none;
  align-items: end;
  width: 1.15rem;
  overflow: hidden;
  border: 2px solid var(--soot);
  border-radius: 0.4rem;
  background: var(--soot);
  outline: 1px solid var(--tone);
}

.tyre span { flex: 1; background: var(--tone) }
.footing { color: var(--tone) }
.figures { font-size: 0.76rem }

/* Forced colors would leave the gauges empty. */
@media (forced-colors: active) {
  .tyre { forced-color-adjust: none }
}
