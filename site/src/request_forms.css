.givers { gap: 0; max-height: 17rem; overflow-y: auto }
.givers label { display: flex; align-items: center; gap: 0.75rem; width: auto; padding: 0.4rem 0.6rem; border-radius: var(--radius) }
.givers label:has(:checked) { background: var(--muted) }
.givers label > span { flex: 1 }
.givers small { display: block }
