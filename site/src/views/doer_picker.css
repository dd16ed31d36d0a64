.doers { display: grid; grid-template-columns: repeat(auto-fill, minmax(11rem, 1fr)); gap: 0.5rem; }
.doers label { display: flex; align-items: center; gap: 0.6rem; width: auto; padding: 0.6rem 0.75rem; border: 2px solid var(--border); border-radius: var(--radius); cursor: pointer; }
.doers label:has(:checked) { border-color: var(--tint); background: var(--tint-pale); }
.called { flex: 1; overflow: hidden; font-weight: 700; text-overflow: ellipsis; }
.called small { display: block; font-weight: 400; line-height: 1.1; }
