.example { display: flex; flex-wrap: wrap; align-items: center; justify-content: space-between; gap: 0.5rem 1rem; padding: 0.45rem 0.5rem 0.45rem 1rem; border-radius: 16px; background: #f4c95d30; }
p { margin: 0; }

.floating { position: absolute; inset: 1rem 1rem auto; z-index: 1; pointer-events: none; }
.over { visibility: hidden; }
