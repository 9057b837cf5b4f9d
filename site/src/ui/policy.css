form { display: flex; flex: 1; flex-direction: column; gap: 0.6rem; outline: none; }
label { gap: 0.1rem; }
input { width: 100%; }
.reading, li { display: flex; justify-content: space-between; gap: 1rem; }

.preview {
  display: flex;
  flex: 1;
  flex-direction: column;
  justify-content: center;
  gap: 0.4rem;
  min-height: 9.6rem;
  padding: 0.6rem 0.8rem;
  border: 1px dashed var(--border);
  border-radius: 8px;
  font-size: 0.85rem;
}
.is-draft { border: 1px solid var(--primary); background: var(--muted); }
ul { margin: 0; padding: 0; }
li { margin: 0; }
.patience { padding-top: 0.8rem; border-top: 1px solid var(--border); }
