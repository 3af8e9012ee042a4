.sheet { background: var(--paper); color: var(--ink); }

header {
  display: flex;
  flex-wrap: wrap;
  gap: 0.3rem 1rem;
  align-items: center;
  margin-bottom: 0.5rem;
}

header p { flex: 1 1 12rem; color: var(--faded-ink); font-size: 0.85rem; }
header button { background: var(--ink); color: var(--paper); }

/* In a layer of their own, thousands of dots aren't painted again with each frame of the ride. */
ol {
  will-change: transform;
  display: grid;
  grid-template-columns: repeat(auto-fill, minmax(min(17rem, 100%), 1fr));
  gap: 0.3rem;
  margin: 0;
  padding: 0;
  list-style: none;
}

li {
  contain: content;
  display: grid;
  grid-template: auto 1fr / auto minmax(0, 1fr);
  gap: 0 0.4rem;
  align-items: baseline;
  margin: 0;
  padding: 0.25rem 0.5rem;
  border: 2px solid transparent;
  border-radius: 0.5rem;
  background: rgb(38 33 58 / 0.05);
  font-size: 0.85rem;
}

li[aria-current="true"] { border-color: var(--signal); background: white; }
.bar-number, .unnamed { color: var(--faded-ink); }
.unnamed { font-weight: 400; }

svg { grid-column: 1 / -1; align-self: end; width: 100%; height: auto; overflow: visible; }
path { fill: none; stroke: var(--faded-ink); }
circle { fill: var(--paint); stroke: var(--ink); stroke-width: 0.8; }
.accent { stroke: var(--ink); stroke-width: 2.5; }
