figure { margin: 0; overflow: hidden; }
figcaption { margin: 0; padding: 0.7rem 1rem; color: var(--foreground); font-size: 1rem; text-align: center; }

.house {
  display: grid;
  grid-template-columns: 4% repeat(4, 1fr) 4%;
  grid-template-rows: 2.4rem repeat(4, auto);
  background: var(--sky);
  container-type: inline-size;
}

.chimney { grid-area: 1 / 5 / 3 / 6; width: 26%; margin: 1.6rem 0 1rem 42%; border-top: 8px solid #4a3b33; background: #93503b; }
.roof { grid-area: 1 / 1 / 3 / 7; margin-top: 1.1rem; background: repeating-linear-gradient(#c2603f 0 14px, #ad5134 14px 16px); clip-path: polygon(22% 0, 78% 0, 99% 100%, 1% 100%); }
.walls { grid-area: 3 / 2 / 5 / 6; margin: 0 -3px; background: #4a3b33; }

.room { position: relative; display: block; width: auto; margin: 3px; padding: 0; overflow: hidden; border-radius: 3px; }
.room[aria-pressed="true"] { z-index: 1; box-shadow: 0 0 0 4px #f4c95d; }
.house:has([aria-pressed="true"]) .room[aria-pressed="false"] { filter: saturate(0.4) brightness(0.8); }
.at-laundry { grid-area: 2 / 3 / 3 / 5; box-shadow: 0 0 0 5px #4a3b33; }
.at-bathroom { grid-area: 3 / 2 / 4 / 4; }
.at-living { grid-area: 3 / 4 / 4 / 6; }
.at-kitchen { grid-area: 4 / 2 / 5 / 4; }
.at-hall { grid-area: 4 / 4 / 5 / 6; }
.at-outside { grid-area: 5 / 1 / 6 / 7; margin: 0; border-radius: 0; }

.label { position: absolute; inset: 0.35em 0.4em auto 0.6em; display: flex; align-items: center; justify-content: space-between; gap: 0.5em; color: #33271f; font-size: clamp(0.7rem, 3.2cqw, 0.95rem); white-space: nowrap; }
.at-outside .label { left: 6.5%; justify-content: start; }

.condition { padding: 0.05em 0.6em; border-radius: 1em; background: white; color: var(--condition); font-size: 0.92em; font-weight: 700; }
.is-slipping .condition, .is-neglected .condition { background: var(--condition); color: white; }
