.bulletin {
  display: flex;
  align-items: center;
  gap: 0.7rem;
  padding: 0.65rem 1.15rem;
  border-radius: 10px;
  background: #173f40;
  color: #f4f0e8;
  transition: background 0.4s, color 0.4s;
}
.fresh { background: #f6d77e; color: #2d2305; }
.bulletin:has(.result) { flex-wrap: wrap; padding-block: 1.2rem; }
.result { flex: 1 1 18rem; }
h2 { margin: 0 0 0.2rem; color: inherit; font: 700 1.9rem var(--font-heading); }
p { max-width: none; margin: 0; }
