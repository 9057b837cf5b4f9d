.totals { font-weight: 700; }
