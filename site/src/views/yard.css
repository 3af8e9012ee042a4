.yard { display: grid; gap: 0.8rem; align-content: start; }

header {
  display: flex;
  flex-wrap: wrap;
  gap: 0 1rem;
  align-items: baseline;
  justify-content: space-between;
  margin-bottom: 0.35rem;
}

p { color: var(--faint); font-size: 0.8rem; }

.consist, .sections { display: flex; align-items: center; min-height: 2.2rem; outline: none; }

.consist :global(ul), .sections :global(ul) {
  display: flex;
  flex-wrap: wrap;
  gap: 0.3rem;
  min-height: 0;
  margin: 0;
  padding: 0;
}

.consist :global(li), .sections :global(li) {
  gap: 0;
  padding: 0;
  border: 0;
  border-radius: 0.5rem;
  background: var(--tile);
}

.consist button, .sections .icon { width: 1.5rem; min-width: 0; padding: 0; }
.coupled { border-bottom: 3px solid var(--paint); font-size: 0.8rem; font-weight: 600; }

.section { padding: 0.35rem 0.45rem; border-radius: 0.4rem; font-size: 0.8rem; font-weight: 600; }
.section[aria-pressed="true"] { background: var(--brass); color: var(--ink); }

/* The button is above the sections, so that it stays under the finger as they're added. */
.with-button { display: grid; grid-template-columns: 1fr auto; align-items: center; }
.with-button button { grid-area: 1 / 2 / 3; }

.rails { display: flex; gap: 0.4rem; align-items: center; justify-content: center; margin-top: 0.5rem; }
.with-button button, .rails button { background: var(--tile); }
.with-button button:hover:enabled, .rails button:hover:enabled { background: var(--tile-lit); }
.rails output { min-width: 3rem; font-size: 0.85rem; font-weight: 600; text-align: center; }

.sidings, .tracks { display: grid; gap: 0.4rem; }
.sidings { grid-template-columns: repeat(4, minmax(0, 1fr)); }
.tracks { container-type: inline-size; grid-template-columns: repeat(5, minmax(0, 1fr)); }

.choice {
  display: grid;
  gap: 0;
  justify-content: stretch;
  justify-items: center;
  padding: 0.4rem 0.2rem;
  border-radius: 0.6rem;
  background: var(--tile);
  font-size: 0.82rem;
  line-height: 1.3;
  text-align: center;
}

.choice:hover:enabled { background: var(--tile-lit); }
.choice:disabled { opacity: 0.45; }

.choice[aria-pressed="true"] {
  background: var(--tile-lit);
  box-shadow: inset 0 0 0 2px var(--brass);
}

.choice svg { width: 100%; max-width: 7.5rem; height: auto; margin-bottom: 0.15rem; }
.choice span { font-weight: 400; white-space: nowrap; }
.choice small { color: var(--faint); font-size: 0.75rem; }
.choice small.named { color: var(--brass); font-weight: 600; }

@container (max-width: 30rem) {
  .choice span { display: block; }
}
