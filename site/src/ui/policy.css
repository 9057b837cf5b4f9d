form { display: flex; flex: 1; flex-direction: column; gap: 0.6rem; outline: none; }

.preview {
  display: flex;
  flex: 1;
  flex-direction: column;
  justify-content: center;
  gap: 0.4rem;
  min-height: 9.6rem;
  padding: 0.6rem 0.8rem;
  border: 1px dashed var(--border);
  border-radius: 8px;
  font-size: 0.85rem;
}
.is-draft { border: 1px solid var(--primary); background: var(--muted); }
ul { margin: 0; padding: 0; }
li { display: flex; justify-content: space-between; gap: 1rem; margin: 0; }
.patience { padding-top: 0.8rem; border-top: 1px solid var(--border); }
