.score {
  display: grid;
  align-content: space-between;
  gap: 0.3rem;
  background: var(--paper);
  color: var(--ink);
}

header { display: flex; flex-wrap: wrap; gap: 0.1rem 0.9rem; align-items: baseline; }
q { color: var(--faded-ink); font: italic 1.1rem Georgia, serif; }
footer { display: flex; gap: 1rem; align-items: center; justify-content: space-between; }
footer button { flex: none; background: var(--ink); color: var(--paper); }
.score > svg { width: 100%; height: auto; overflow: visible; }

#feel { color: var(--signal); font: 700 2.2rem / 1.1 var(--font-heading); }
#feel.unnamed { color: var(--faded-ink); }
#fit { margin-left: auto; font-size: 0.85rem; font-weight: 600; }
#legend { color: var(--faded-ink); font-size: 0.8rem; }

.accent-switch { justify-self: start; padding-block: 0.4rem; font-weight: 600; }
.accent-switch input { outline-color: var(--ink); }
.accent-switch input:checked { background-color: var(--signal); }

.guide { stroke: var(--ink); stroke-dasharray: 2 4; opacity: 0.6; }
.ruler path { stroke: var(--ink); opacity: 0.08; }
.ruler text { fill: var(--faded-ink); font-size: 13px; text-anchor: middle; }
.lane rect { fill: var(--paint); opacity: 0.15; }
.lane text { fill: var(--ink); font-size: 15px; font-weight: 600; }
.lane circle { fill: var(--paint); fill-opacity: 0.9; stroke: var(--ink); stroke-width: 1.5; }
.lane circle.lit { fill: white; stroke: var(--paint); stroke-width: 7; }
.playhead { fill: var(--signal); }

/* Where bars differ, each line has its own room, so that the controls below don't move as they play. */
.varied header { display: grid; grid-template: 2.5rem 1.3rem / auto 1fr; }
.varied #fit { grid-area: -2 / 1 / -1 / -1; margin-left: 0; }
.varied #legend span { display: block; white-space: nowrap; }

@media (max-width: 36rem) {
  .lane text, .ruler text { font-size: 21px; }
  #fit { flex-basis: 100%; }
  .varied header { grid-template: 2.5rem 1.5rem 1.3rem / 1fr; }
}
