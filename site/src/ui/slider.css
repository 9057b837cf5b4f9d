label { gap: 0.1rem; }
input { width: 100%; }
.reading { display: flex; justify-content: space-between; gap: 1rem; }
