header {
  display: flex;
  flex-wrap: wrap;
  gap: 0.3rem 1rem;
  align-items: baseline;
  margin-bottom: 0.7rem;
  outline: none;
}

header p { flex: 1 1 16rem; color: var(--faint); font-size: 0.85rem; }
header strong { color: var(--brass); }

.tickets { display: grid; grid-template-columns: repeat(4, minmax(0, 1fr)); gap: 0.5rem; }

.ticket {
  display: grid;
  grid-template: 1.5rem auto / 1fr auto;
  gap: 0.1rem;
  align-items: center;
  padding: 0.6rem 0.7rem;
  border-radius: 0.6rem;
  background: var(--tile);
  text-align: start;
}

.ticket:hover { background: var(--tile-lit); }
.ticket.found { background: var(--paper); color: var(--ink); }
.ticket[aria-current="true"] { box-shadow: inset 0 0 0 3px var(--brass); }
.ticket svg { grid-column: 1 / -1; width: 100%; height: auto; }

.stamp {
  padding: 0 0.25rem;
  border: 2px solid;
  border-radius: 0.25rem;
  color: var(--signal);
  font-size: 0.65rem;
  font-weight: 800;
  text-transform: uppercase;
  rotate: -7deg;
}

@media (max-width: 46rem) {
  .tickets { grid-template-columns: repeat(2, minmax(0, 1fr)); }
}
