.invoice { width: min(37rem, 100vw); max-width: none; }
.sheet { display: flex; flex-direction: column; gap: 1.2rem; }
header { display: flex; align-items: start; justify-content: space-between; gap: 1rem; }
h2 { font: 700 1.5rem var(--font-heading); }
p { margin: 0; }

.verdict {
  display: grid;
  gap: 0.5rem;
  padding: 0.9rem 1rem;
  border-radius: 8px;
  background: color-mix(in srgb, var(--tone, gray) 11%, transparent);
}
.verdict button { border: 1px solid var(--input); background: var(--card); }
.verdict button[aria-pressed="true"] { background: var(--primary); color: var(--primary-foreground); }
