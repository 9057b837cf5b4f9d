h3 { margin: 0 0 0.4rem; font: 700 1.1rem var(--font-heading); }

.line { display: grid; gap: 0.15rem; padding: 0.6rem 0; border-top: 1px solid var(--border); }
.line p { display: flex; flex-wrap: wrap; justify-content: space-between; gap: 0 1rem; margin: 0; }
.price, .support, .date { color: var(--muted-foreground); }
.fault { color: var(--call-text); font-weight: 600; }

.measure { display: grid; grid-template-columns: 4.5rem 1fr 3rem; align-items: center; font-size: 0.82rem; }
.measure b { text-align: end; }
.spans { display: flex; height: 11px; }
.spans span { min-width: 4px; border-radius: 3px; background: var(--tone); box-shadow: inset -1px 0 var(--popover); }
.ordered { --tone: color-mix(in srgb, var(--foreground) 18%, transparent); }
.received { --tone: color-mix(in srgb, var(--foreground) 60%, transparent); }
.elsewhere { --tone: repeating-linear-gradient(135deg, var(--input) 0 1.5px, transparent 0 5px); }

.trail { margin: 0; padding: 0; font-size: 0.88rem; list-style: none; }
.trail li { margin: 0; padding: 0.15rem 0.7rem; border-inline-start: 2px solid var(--border); }
.date { display: inline-block; width: 3.6rem; }
