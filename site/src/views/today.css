.today { display: grid; grid-template-columns: minmax(0, 1fr); gap: 1.25rem 1.5rem; align-items: start; }
.picture { display: grid; gap: 0.75rem; width: 100%; max-width: 30rem; margin-inline: auto; }

@media (width >= 60rem) {
  .today { grid-template-columns: minmax(0, 3fr) minmax(0, 5fr); }
  .picture { position: sticky; top: 1rem; max-width: none; }
}
