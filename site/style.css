@import "stet/look";

@palette { color: #17696b; gray: warm }

:root {
  --font-heading: "Iowan Old Style", Charter, "Bitstream Charter", "Palatino Linotype", serif;
  --gutter: max(clamp(0.6rem, 2vw, 1.5rem), (100vw - 92rem) / 2);
  --desk: light-dark(#f4f0e8, #141311);
  --call-text: light-dark(#b13c12, #ff9a6c);
}

html, body { background: var(--desk); }
body { font-variant-numeric: tabular-nums; }
:root:has(:modal) { overflow: hidden; }

main { display: grid; grid-template-columns: minmax(0, 1fr); gap: 1rem; padding: 1rem var(--gutter) 3rem; }

/* Each of these five things has one color, wherever it's shown. */
.call { --tone: light-dark(#dc5a26, #f5824e); }
.wait { --tone: light-dark(#1b8a8c, #4cc3c2); }
.missed { --tone: light-dark(#c08a12, #e6b53f); }
.overpaid { --tone: light-dark(#8a4fa8, #bd8ddb); }
.late { --tone: light-dark(#3f6fb5, #7fa8e8); }

.key::before {
  content: "";
  display: inline-block;
  width: 0.7em;
  height: 0.7em;
  margin-inline-end: 0.45em;
  border-radius: 2px;
  background: var(--tone);
}
.wait.key::before, .wait > .key::before { border-radius: 50%; }

.pair { display: grid; grid-template-columns: minmax(0, 1fr) 21rem; gap: 1rem; }
@media (max-width: 1100px) {
  .pair { grid-template-columns: minmax(0, 1fr); }
}

.panel {
  display: flex;
  flex-direction: column;
  gap: 0.8rem;
  min-width: 0;
  padding: 1rem 1.15rem;
  border: 1px solid var(--border);
  border-radius: 10px;
  background: var(--card);
}
.panel h2 { margin: 0; font: 700 1.25rem var(--font-heading); }
.panel p { margin: 0; }
.panel tr:not(:hover) { --row-background: var(--card); }
.panel thead th { background: var(--card); }
.panel [role="tabpanel"] .legend { margin-top: 0.7rem; }
.panel hgroup p { max-width: none; font-size: 0.85rem; }

.legend { display: flex; flex-wrap: wrap; gap: 0.2rem 1.2rem; color: var(--muted-foreground); font-size: 0.8rem; }
