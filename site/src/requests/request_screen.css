.timeline { margin: 0; padding: 0 0 0 .3rem; list-style: none }
.timeline li { position: relative; display: grid; margin: 0; padding: 0 0 .9rem 1.1rem; border-left: 2px solid var(--border) }
.timeline li:last-child { padding-bottom: 0; border-color: transparent }
.timeline li::before { content: ""; position: absolute; top: .35rem; left: -6px; width: 10px; height: 10px; border-radius: 50%; background: var(--muted-foreground) }
.timeline p { margin: 0 }
.timeline small { color: var(--muted-foreground) }
.timeline q { font-style: italic }
.timeline q, .note { overflow-wrap: anywhere; white-space: pre-line }
