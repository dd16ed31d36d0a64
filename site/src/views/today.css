.today { display: grid; grid-template: "people" "picture" "jobs" / minmax(0, 1fr); gap: 1.25rem; }
.people { display: grid; grid-area: people; }
.picture { display: grid; grid-area: picture; gap: 0.75rem; align-self: start; }
.jobs { grid-area: jobs; }

/* There's no room here for a job's names beside the house, so the housemates go there. */
@media (38rem <= width < 45rem) {
  .today { grid-template: "picture people" "jobs jobs" / minmax(0, 1fr) minmax(0, 1fr); --tile-width: 100%; }
}

/* A tablet has the jobs beside the house and its notices, which then can't push them down. */
@media (width >= 45rem) {
  .today { grid-template: "people people" "picture jobs" / minmax(0, 1fr) minmax(22rem, 1fr); }
  .picture { position: sticky; top: 1rem; }
}

@media (width >= 60rem) {
  .today { grid-template-columns: minmax(0, 3fr) minmax(0, 5fr); }
}
