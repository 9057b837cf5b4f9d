.figures { display: grid; grid-template-columns: repeat(5, 1fr); gap: 1rem; margin: 0; }
.panel { gap: 0; padding-block: 0.8rem; }
dt { color: var(--foreground); font-weight: 600; }
dd { margin: 0; color: var(--muted-foreground); font-size: 0.82rem; }
.figure { color: var(--foreground); font: 600 2rem/1.3 var(--font-heading); }

@media (max-width: 800px) {
  .figures { grid-template-columns: 1fr 1fr; gap: 0.6rem; }
  .late { grid-column: 1 / -1; }
  .figure { font-size: 1.5rem; }
}
