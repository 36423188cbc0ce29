.steering, .pedal { display: grid; gap: 0.7rem; justify-items: center }
.steering { gap: 0.3rem; padding: 0.8rem 1.3rem 0.4rem }
.pedal { padding: 0.5rem 0.7rem }

button { min-height: 3.5rem; padding-inline: 1rem }

.track { position: relative; border-radius: 0.4rem; cursor: grab; touch-action: none }
.track > span { position: absolute; pointer-events: none }

/* This lets a thumb that lands just outside the track take hold of it. */
.track::before { content: ""; position: absolute; inset: -0.7rem }

.steering .track {
  width: 9.5rem;
  height: 3rem;
  background: linear-gradient(var(--faded) 0 0) center / 2px 50% no-repeat, var(--soot);
}

.pedal .track {
  width: 3.2rem;
  height: 14rem;
  background: repeating-linear-gradient(135deg, #7a3220 0 6px, #5e2618 6px 12px);
}

/* Each half of the pedal's track is green as far as the tyres will grip. */
.safe { inset-inline: 0; background: #5d8a3f; transition: height 0.12s linear }
.safe.ahead { bottom: calc(50% + 1px); transform: scaleY(0.5); transform-origin: bottom }
.safe.astern { top: calc(50% + 1px); transform: scaleY(0.5); transform-origin: top }

.knob { border-radius: 0.35rem; background: var(--cream); box-shadow: 0 1px 4px #000a }
.knob.over { background: var(--trouble) }
.steering .knob { inset-block: -0.2rem; width: 1.1rem; translate: -50% 0 }
.pedal .knob { inset-inline: -0.3rem; height: 0.6rem; translate: 0 -50% }

/* Forced colors would take these backgrounds away. The edges show against any theme. */
@media (forced-colors: active) {
  .track { forced-color-adjust: none; outline: 1px solid CanvasText }
  .knob { outline: 2px solid var(--soot) }

  .pedal .track {
    background: repeating-linear-gradient(135deg, #3a140c 0 6px, var(--soot) 6px 12px);
  }
}
