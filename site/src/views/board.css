.board { display: grid; grid-template-columns: minmax(0, 1fr); gap: 1.5rem; align-content: start; }
header { align-items: baseline; }
header p { margin: 0; color: var(--muted-foreground); }
ul { display: grid; gap: 0.5rem; margin: 0; padding: 0; list-style: none; outline: none; }
.nothing { padding: 1.5rem; border: 2px dashed var(--border); border-radius: var(--radius); color: var(--muted-foreground); text-align: center; }
header button { margin-inline-start: auto; }

/* The page mustn't scroll after a card that has moved down the list. */
ul { overflow-anchor: none; }
