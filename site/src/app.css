.page { display: grid; grid-template-columns: minmax(0, 1fr); gap: 1rem; max-width: 82rem; margin-inline: auto; padding: 1rem clamp(0.75rem, 2.5vw, 1.75rem) 6rem; }

header { display: flex; flex-wrap: wrap; align-items: center; gap: 0.75rem; }
.logo { display: grid; place-items: center; width: 2.9rem; height: 2.9rem; border-radius: 14px; background: #b85636; color: white; }
.logo :global(svg) { width: 1.7rem; height: 1.7rem; }
.titles { flex: 100 1 14rem; }
h1 { font-size: 1.4rem; line-height: 1.2; }
.titles p { margin: 0; color: var(--muted-foreground); font-size: 0.875rem; }

header :global([role="tablist"]) { flex: 1 1 auto; gap: 0; margin: 0; padding: 0.25rem; border: 1px solid var(--border); border-radius: 2rem; background: var(--card); box-shadow: none; }
header :global([role="tab"]) { flex: 1 1 auto; justify-content: center; height: 2.6rem; margin: 0; padding: 0 clamp(0.6rem, 2vw, 1.25rem); border: 0; border-radius: 2rem; box-shadow: none; font-weight: 700; }
header :global([role="tab"][aria-selected="true"]) { background: var(--foreground); color: var(--background); }

.screen { display: grid; grid-template-columns: minmax(0, 1fr); gap: 2rem; margin: 0; padding: 0; }
