.job { display: flex; flex-wrap: wrap; align-items: center; gap: 0.5rem 0.75rem; padding: 0.6rem 0.75rem; }
.about { flex: 1000 1 9.5rem; min-width: 0; }
h3 { font: 700 1.05rem/1.25 var(--font-sans); overflow-wrap: anywhere; }
.about p { margin: 0; color: var(--muted-foreground); font-size: 0.875rem; }
strong { color: var(--condition-text); }
.pattern, .trigger, .swap { display: flex; align-items: center; gap: 0.25rem; }
.about :global(svg) { flex: none; width: 0.9rem; height: 0.9rem; }

.dial { display: grid; flex: none; place-items: center; width: 3rem; color: var(--condition-text); }
.dial :global(svg) { grid-area: 1 / 1; width: 1.35rem; height: 1.35rem; }
.dial svg:first-child { width: 3rem; height: 3rem; rotate: -90deg; }
circle { fill: none; stroke: var(--border); stroke-width: 4; }
circle.filled { stroke: currentColor; }

.answer { position: relative; flex: 1 1 auto; }
.names { display: flex; flex-wrap: wrap; gap: 0.35rem; }
.names.covered { visibility: hidden; }
.name { display: grid; flex: 1 1 auto; place-content: center; gap: 0; min-width: 3.9rem; height: 3rem; padding: 0 0.4rem; border: 0; background: var(--tint-pale); box-shadow: none; color: var(--tint-text); font-weight: 700; line-height: 1.15; }
.name span { max-width: 6rem; overflow: hidden; text-overflow: ellipsis; }
.name small { color: inherit; font-size: 0.72rem; font-weight: 400; }
.name:active { scale: 0.95; }
.name.offered { background: var(--tint); color: white; }
.name.away { border: 1px dashed var(--input); background: none; color: var(--muted-foreground); font-weight: 400; }
.more { display: grid; place-content: center; justify-items: center; gap: 0; width: 3rem; height: 3rem; padding: 0; color: var(--muted-foreground); line-height: 1.15; }
.more small { font-size: 0.72rem; }

.thanks { position: absolute; inset: 0; display: flex; align-items: center; justify-content: center; gap: 0.5rem; border-radius: var(--radius); background: var(--tint); color: white; font-weight: 700; }

@media (prefers-reduced-motion: no-preference) {
  .thanks { animation: stamp 0.25s ease-out; }
}

@keyframes stamp {
  from { opacity: 0; scale: 1.08; }
}
