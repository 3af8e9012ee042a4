.cab {
  display: flex;
  flex-wrap: wrap;
  gap: 0.7rem 1.2rem;
  align-items: stretch;
  padding-block: 0.65rem;
}

header { display: flex; align-items: baseline; justify-content: space-between; }
p { color: var(--faint); font-size: 0.8rem; }

.start {
  flex: 0 0 6.5rem;
  height: auto;
  border-radius: 0.6rem;
  background: var(--brass);
  color: var(--ink);
  font-size: 1rem;
  font-weight: 700;
  line-height: 1.2;
  white-space: normal;
}

.throttle { position: relative; display: grid; flex: 3 1 12rem; }

.notice {
  padding-block: 0.1rem;
  border-radius: 0.4rem;
  background: var(--brass);
  color: var(--ink);
  font-size: 0.8rem;
  font-weight: 700;
  text-align: center;
  white-space: nowrap;
}

/* This takes the heading's place, so the throttle doesn't move under the finger that's on it. */
.plea { position: absolute; inset: -0.15rem 0 auto; }
.throttle:has(.plea) header { opacity: 0; }

.throttle .lever {
  width: 100%;
  height: 1.7rem;
  min-height: 0;
  margin: 0;
  appearance: none;
  background: none;
  cursor: grab;
}

.throttle .lever::-webkit-slider-runnable-track {
  height: 0.6rem;
  border-radius: 1rem;
  background: linear-gradient(90deg, var(--tile-lit), #eaa52f, #e2483a);
}

.throttle .lever::-moz-range-track {
  height: 0.6rem;
  border-radius: 1rem;
  background: linear-gradient(90deg, var(--tile-lit), #eaa52f, #e2483a);
}

.throttle .lever::-webkit-slider-thumb {
  width: 1.4rem;
  height: 1.7rem;
  margin-top: -0.55rem;
  border: 2px solid var(--night);
  border-radius: 0.45rem;
  appearance: none;
  background: var(--brass);
}

.throttle .lever::-moz-range-thumb {
  width: 1.2rem;
  height: 1.5rem;
  border: 2px solid var(--night);
  border-radius: 0.45rem;
  background: var(--brass);
}

.notches { display: flex; justify-content: space-between; color: var(--faint); font-size: 0.72rem; }
.notches span { width: 1.4rem; text-align: center; }
.notches .current { color: var(--brass); font-weight: 700; }

.gauges { display: flex; flex: 1 1 12rem; gap: 0.4rem; margin: 0; }

.gauges div {
  display: flex;
  flex: 1;
  flex-direction: column-reverse;
  justify-content: center;
  border-radius: 0.6rem;
  background: var(--night);
  text-align: center;
}

.gauges dt { color: var(--faint); font-size: 0.72rem; }
.gauges dd { margin: 0; color: var(--brass); font: 700 1.8rem / 1.15 ui-monospace, monospace; }

.held {
  display: grid;
  gap: 0.2rem;
  place-content: center;
  min-height: 4.2rem;
  border-radius: 0.6rem;
  background: var(--tile);
  box-shadow: inset 0 -4px rgb(0 0 0 / 0.3);
  text-align: center;
  touch-action: none;
  -webkit-user-select: none;
  user-select: none;
}

.held small { color: inherit; font-size: 0.7rem; white-space: nowrap; }

.held kbd {
  min-width: 0;
  padding: 0;
  border: 0;
  background: none;
  box-shadow: none;
  color: inherit;
  font: inherit;
  font-weight: 700;
}

.horn { display: flex; flex: 1 1 21rem; gap: 0.25rem; }
.horn .held { flex: 1; min-width: 0; }
.horn .whole { flex: 1.5; }
.held.whole { background: #21756a; }
.held.brake { flex: 0 0 5.5rem; background: var(--signal); }

.held[aria-pressed="true"] {
  background: var(--brass);
  box-shadow: inset 0 3px rgb(0 0 0 / 0.25);
  color: var(--ink);
}

@media (hover: none) {
  .held kbd, .throttle p { display: none; }
}

@media (max-width: 36rem) {
  .cab { column-gap: 0.7rem; }
  .start { flex-basis: 5.5rem; padding: 0.3rem 0.6rem; }
}
