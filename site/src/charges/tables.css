.share { display: flex; align-items: center; gap: .75rem }
.share > span { flex: none; width: 2.5rem; text-align: end }
.track { flex: 1; height: .9rem; border-radius: 4px; overflow: hidden; background: var(--muted) }
.track > div { height: 100%; background: var(--fill); print-color-adjust: exact }
