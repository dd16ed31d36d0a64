.doer { display: inline-block; margin-inline-end: 0.3rem; padding: 0.1rem 0.65rem; border-radius: 1rem; background: var(--tint-pale); color: var(--tint-text); font-weight: 700; }
small { color: inherit; font-weight: 400; }
.corrections { display: flex; justify-content: end; gap: 0.25rem; }

/* On a tablet a line's words wrap, so that its buttons are never pushed out of sight. */
@media (width >= 720px) {
  .panel :global(:is(th, td):not(:first-child)) { padding-inline-start: 0; }
  .panel :global(:is(.log-chore, .log-date, .log-who)) { line-height: 1.3; overflow-wrap: anywhere; white-space: normal; }
  .panel :global(:is(.log-chore, .log-date)) { min-width: 6.5rem; }
  .panel :global(.log-who) { min-width: 11.75rem; }
  .doer { margin-block: 1px; }
}

@media (720px <= width < 60rem) {
  .panel :global(td) { font-size: 0.925rem; }
}
