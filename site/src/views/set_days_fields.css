.weekdays { display: grid; grid-template-columns: repeat(7, minmax(0, 1fr)); gap: 0.25rem; }
.weekdays label { display: grid; grid-template-columns: auto; justify-content: center; justify-items: center; gap: 0.25rem; width: auto; padding: 0.45rem 0; border: 2px solid var(--border); border-radius: var(--radius); font-size: 0.875rem; cursor: pointer; }
.weekdays label:has(:checked) { border-color: var(--foreground); background: var(--secondary); }
.weekdays input { margin: 0; }
.preview { margin: 0; color: var(--muted-foreground); font-size: 0.875rem; }
