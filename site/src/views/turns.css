ul, ol { display: grid; margin: 0; padding: 0; list-style: none; }
li p, .rut p { margin: 0; }

.rut { display: flex; align-items: center; gap: 0.75rem; padding: 0.7rem 1rem; border-radius: var(--radius); background: var(--tint-pale); color: var(--tint-text); font-size: 0.925rem; overflow-wrap: anywhere; }
.rut :global(svg) { flex: none; width: 1.4rem; height: 1.4rem; }

.rooms { grid-template-columns: repeat(auto-fill, minmax(min(21rem, 100%), 1fr)); gap: 0.75rem; }
.panel { display: grid; grid-template-rows: auto 1fr; gap: 0.75rem; padding: 1rem; }
h3 { display: flex; align-items: center; gap: 0.5rem; font-size: 1.05rem; }

ol { grid-template-columns: repeat(6, minmax(0, 1fr)); }
.turn { display: grid; grid-template-columns: minmax(0, 1fr); align-content: end; gap: 0.2rem; text-align: center; }
.faces { display: grid; justify-content: center; gap: 2px; --face-size: 1.9rem; }
small { color: var(--muted-foreground); font-size: 0.75rem; }
