.today { display: grid; grid-template: "people" "picture" "jobs" / minmax(0, 1fr); gap: 1.25rem; }
.people { display: grid; grid-area: people; }
.picture { display: grid; grid-area: picture; gap: 0.75rem; align-self: start; }
.jobs { grid-area: jobs; }

/* A tablet that's upright has the housemates beside the house. */
@media (38rem <= width < 60rem) {
  .today { grid-template: "picture people" "jobs jobs" / minmax(0, 1fr) minmax(0, 1fr); --tile-width: 100%; }
}

@media (width >= 60rem) {
  .today { grid-template: "people people" "picture jobs" / minmax(0, 3fr) minmax(0, 5fr); }
  .picture { position: sticky; top: 1rem; }
}
