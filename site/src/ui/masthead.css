header {
  position: sticky;
  top: 0;
  z-index: 5;
  display: flex;
  flex-wrap: wrap;
  align-items: center;
  gap: 0.6rem 2.5rem;
  padding: 0.7rem var(--gutter);
  border-bottom: 1px solid var(--border);
  background: var(--card);
}

h1 { margin: 0; font-size: 1.5rem; white-space: nowrap; }

.stamp {
  display: inline-block;
  padding: 0.1em 0.4em;
  border: 2px solid;
  border-radius: 4px;
  color: var(--call-text);
  font: 700 0.95rem var(--font-sans);
  letter-spacing: 0.08em;
  text-transform: uppercase;
  transform: translateY(-3px) rotate(-4deg);
}

.today { flex: 1 1 13rem; max-width: 22rem; }
.today p { display: flex; justify-content: space-between; margin: 0 0 0.25rem; }
progress { display: block; width: 100%; height: 5px; }

.clock { --gap: 0.4rem; margin-inline-start: auto; }
.clock .primary { min-width: 5.6rem; }
select { width: auto; }

@media (max-width: 700px) {
  header { position: relative; }
  .start-over { position: absolute; top: 0.6rem; right: var(--gutter); }
  .today { max-width: none; }
  .clock { margin: 0; }
}
