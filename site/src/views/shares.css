ul { margin: 0; padding: 0; list-style: none; }
.panel p { margin: 0; color: var(--muted-foreground); font-size: 0.875rem; }
li, .legend { display: grid; gap: 0.6rem 2rem; align-items: center; padding: 0.7rem 1.1rem; }
li { border-top: 1px solid var(--border); }

.legend p { display: flex; flex-wrap: wrap; gap: 0.25rem 1rem; }
.legend span { display: flex; align-items: center; gap: 0.35rem; }
i { width: 0.9rem; height: 0.9rem; border-radius: 3px; background: var(--muted-foreground); }
.key-share { width: 3px; background: var(--foreground); }
.key-away { background: var(--hatching); }
.key-old { opacity: 0.3; }

.who { display: flex; align-items: center; gap: 0.7rem; --face-size: 2.5rem; }
h3 { font-size: 1.1rem; overflow-wrap: anywhere; }

.track { position: relative; height: 1.1rem; margin-block: 0.3rem 0.4rem; border-radius: 6px; background: var(--tint-pale); }
.carried { height: 100%; border-radius: inherit; background: var(--tint); }
.share { position: absolute; inset-block: -0.3rem; width: 3px; border-radius: 2px; background: var(--foreground); box-shadow: 0 0 0 1.5px var(--card); translate: -50%; }
.figures b { color: var(--foreground); }

.diary { display: flex; height: 3rem; border-bottom: 1px solid var(--border); }
.day { display: flex; flex: 1; align-items: end; padding-inline: 1px; }
.day.away { background: var(--hatching) fixed; }
.day.old { opacity: 0.3; }
.earned { flex: 1; min-height: 2px; border-radius: 3px 3px 0 0; background: var(--tint); }

@media (width >= 48rem) {
  li, .legend { grid-template-columns: 9rem 2fr 3fr; }
  .legend p:first-child { grid-column: 2; }
}
