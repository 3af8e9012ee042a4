.scene {
  position: relative;
  display: flex;
  flex-direction: column;
  justify-content: space-between;
  height: 16rem;
  overflow: clip;
  border-radius: 1rem;
}

header {
  position: relative;
  display: flex;
  flex-wrap: wrap;
  gap: 0 1rem;
  align-items: baseline;
  padding: 0.8rem 1.1rem 0;
  color: var(--paper);
}

h1 { font: 700 1.8rem / 1.2 var(--font-heading); }

.train {
  position: relative;
  width: calc(var(--feet) * 7px);
  max-width: 88%;
  margin-inline: auto;
  padding-bottom: 0.3rem;
}

.train > svg { display: block; width: 100%; overflow: visible; }

.headlight { fill: url(#beam); }
.ballast { fill: #2d2845; }
.ties { stroke: #76596a; stroke-dasharray: 1.5 2.5; stroke-width: 1; }
.rail { stroke: #e6dfee; stroke-width: 0.8; }
.joint { fill: var(--brass); }
.toot { fill: none; stroke: var(--paper); stroke-linecap: round; stroke-width: 0.5; }
.spark { fill: #fff6cf99; stroke: var(--brass); stroke-width: 0.5; }

.train .seats {
  position: absolute;
  top: -2.2rem;
  left: -8px;
  width: calc(100% + 16px);
  max-width: none;
  height: calc(100% + 2.2rem);
  margin: 0;
  opacity: 0;
  cursor: ew-resize;
}

.seat {
  position: absolute;
  top: -1.7rem;
  display: flex;
  align-items: center;
  padding: 0.15rem 0.1rem;
  border-radius: 1rem;
  background: var(--paper);
  color: var(--ink);
  font-size: 0.75rem;
  font-weight: 700;
  white-space: nowrap;
  translate: -50%;
  pointer-events: none;
}

.seat::after {
  position: absolute;
  top: calc(100% - 1px);
  left: calc(50% - 6px);
  border: 6px solid transparent;
  border-top: 12px solid var(--paper);
  content: "";
}

.seats:focus-visible + .seat { outline: 3px solid var(--brass); outline-offset: 2px; }

@media (max-width: 36rem) {
  .scene { height: 14rem; }
  .train { width: calc(var(--feet) * 4px); max-width: 80%; }
  header p { font-size: 0.8rem; }
}
