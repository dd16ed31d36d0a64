.face { flex: none; width: var(--face-size, 2.25rem); height: var(--face-size, 2.25rem); background: var(--tint); color: white; font-size: calc(var(--face-size, 2.25rem) * 0.44); font-weight: 700; }
