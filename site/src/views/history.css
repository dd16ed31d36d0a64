.doer { display: inline-block; margin-inline-end: 0.3rem; padding: 0.1rem 0.65rem; border-radius: 1rem; background: var(--tint-pale); color: var(--tint-text); font-weight: 700; }
small { color: inherit; font-weight: 400; }
.corrections { display: flex; justify-content: end; gap: 0.25rem; }
