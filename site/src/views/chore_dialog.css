.picker { --gap: 0.35rem; }
