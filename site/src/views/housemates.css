ul { display: grid; grid-template-columns: repeat(auto-fit, minmax(var(--tile-width, 10rem), 1fr)); gap: 0.75rem; margin: 0; padding: 0; list-style: none; }

.tile { position: relative; container-type: inline-size; --face-size: 2.5rem; }
.tile.away { border-style: dashed; border-color: var(--input); background: none; }
.tile:has([aria-pressed="true"]) { border-color: var(--tint); background: var(--tint-pale); }

.who { display: grid; grid-template-columns: auto minmax(0, 1fr); align-items: center; gap: 0.35rem 0.6rem; width: 100%; height: 100%; align-content: center; padding: 0.65rem 0.85rem; border-radius: inherit; text-align: start; }
.title { display: grid; line-height: 1.25; }
b { margin-inline-end: 1.75rem; font-size: 1.1rem; }
b, .next { overflow: hidden; text-overflow: ellipsis; white-space: nowrap; }
.balance { color: var(--muted-foreground); font-size: 0.875rem; white-space: nowrap; }
.next { grid-column: 1 / -1; color: var(--tint-text); font-size: 0.925rem; font-weight: 700; }
.away .next { color: var(--muted-foreground); font-weight: 400; }

/* A narrow tile keeps two lines for its job even if one will do, so that a tap doesn't shift To do. */
@container (width < 14rem) {
  .next { display: -webkit-box; -webkit-box-orient: vertical; -webkit-line-clamp: 3; min-height: 2.4em; line-height: 1.2; overflow-wrap: anywhere; white-space: normal; }
}

.travel { position: absolute; inset: 0.2rem 0.2rem auto auto; display: grid; place-content: center; justify-items: center; gap: 0; width: 3rem; height: 3rem; line-height: 1.15; color: var(--muted-foreground); }
.travel small { font-size: 0.72rem; }
