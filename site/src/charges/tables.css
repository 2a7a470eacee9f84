.share { display: flex; align-items: center; gap: .75rem }
.track { width: clamp(6rem, 22vw, 20rem); height: .9rem; border-radius: 4px; overflow: hidden; background: var(--muted) }
.track > div { height: 100%; background: var(--fill); print-color-adjust: exact }
