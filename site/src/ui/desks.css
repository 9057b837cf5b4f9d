header { display: flex; flex-wrap: wrap; align-items: center; justify-content: space-between; gap: 0.5rem 1rem; }
label { display: flex; align-items: center; gap: 0.5rem; white-space: nowrap; }

.desks { display: grid; flex: 1; grid-template-columns: repeat(auto-fit, minmax(14rem, 1fr)); gap: 0.75rem; }
.desk { display: flex; flex-direction: column; gap: 0.5rem; padding: 0.75rem; border-radius: 8px; background: var(--muted); }

.clerk { display: flex; align-items: center; gap: 0.55rem; line-height: 1.25; }
.clerk small { display: block; white-space: nowrap; }
.badge, .count { margin-inline-start: auto; }
small { color: var(--muted-foreground); }
.sites { flex: 1; min-height: 3rem; }
.name { font-weight: 600; }

h3 { margin: 0; color: var(--muted-foreground); font: 600 0.68rem var(--font-sans); letter-spacing: 0.06em; text-transform: uppercase; }
.calls { min-height: 2.6rem; margin: -0.3rem 0 0; padding: 0; font-size: 0.82rem; list-style: none; }
.calls li { margin: 0; }
.calls ul { margin: 0; padding-inline-start: 0.75rem; list-style: none; }
