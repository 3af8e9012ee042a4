@import "stet/look";

@palette { color: #f2b84b }

:root {
  --night: #17162a;
  --background: var(--night);
  --popover: var(--tile);
  --panel: #24233f;
  --tile: #38375c;
  --tile-lit: #474673;
  --faint: #bdb9d6;
  --brass: #ffcb66;
  --paper: #fbf2dd;
  --ink: #26213a;
  --faded-ink: #6a6070;
  --signal: #c2372b;
  --font-heading: "Rockwell", "Roboto Slab", "Bookman Old Style", Georgia, serif;
}

/* Each vehicle has one color, in its drawing and in the written bar. */
.paint-engine { --paint: #e2483a; }
.paint-tanker { --paint: #58b4d8; }
.paint-boxcar { --paint: #eaa52f; }
.paint-ore { --paint: #9bbb45; }
.paint-caboose { --paint: #e8679a; }
.paint-logs { --paint: #b9824f; }
.paint-hopper { --paint: #9a80e0; }
.paint-coach { --paint: #2fa98a; }
.paint-diner { --paint: #5f8be8; }

/* A scroll bar that came and went would move the buttons sideways. */
html { overflow-y: scroll; }

h1, h2, h3, p { margin: 0; }

main {
  display: grid;
  grid-template-columns: minmax(0, 1fr);
  gap: 0.75rem;
  max-width: 84rem;
  margin: 0 auto;
  padding: 0.75rem 0.75rem 2rem;
}

.panel { padding: 0.9rem 1.1rem; border-radius: 1rem; background: var(--panel); }
.panel h2 { font-size: 1rem; }
.desk { display: grid; grid-template-columns: minmax(0, 6fr) minmax(0, 5fr); gap: 0.75rem; }

/* At the bottom of the window, a toast would cover the tracks. */
.toasts { --toasts-inset: 1.2rem 1.2rem auto auto; }

/* Good news may come up over the button that brought it, and mustn't take that one's next press. */
.toasts, .toast[data-kind="success"] { pointer-events: none; }
.toast { pointer-events: auto; }
.toast[data-kind="success"] button { display: none; }

@media (max-width: 60rem) {
  .desk { grid-template-columns: minmax(0, 1fr); }
}
