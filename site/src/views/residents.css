.resident { display: flex; flex: 1 1 10rem; align-items: center; gap: 0.7rem; width: auto; min-width: 0; padding: 0.7rem 1rem; text-align: start; }
b { flex: 1; overflow: hidden; text-overflow: ellipsis; }
