.held { position: fixed; inset: 0; z-index: 10; overflow: hidden; pointer-events: none }

.pile {
  position: absolute;
  left: var(--x);
  top: var(--y);
  display: grid;
  align-items: start;
  translate: -50% -50%;
  filter: drop-shadow(0 6px 8px #0005);
}

.pile > div { grid-area: 1 / 1; rotate: -5deg }
.pile > div:nth-child(2) { rotate: 6deg; translate: 10px }
.pile > div:nth-child(3) { rotate: 15deg; translate: 20px }

.forecast {
  --width: min(430px, 100vw - 16px);
  --clearance: 20px;
  position: absolute;
  left: clamp(8px, var(--x) - 36px, 100vw - var(--width) - 8px);
  top: var(--y);
  translate: 0 var(--clearance);
  display: grid;
  gap: 4px;
  width: max-content;
  max-width: var(--width);
  padding: 8px 12px;
  border: 1px solid var(--input);
  border-radius: 8px;
  background: var(--popover);
  box-shadow: 0 8px 24px #0004;
  font-size: 13px;
}

.pile + .forecast { --clearance: 70px }
.opens-up .forecast { translate: 0 calc(-100% - var(--clearance)) }
