.part { --gap: .5rem; padding-top: .5rem; border-top: 1px solid var(--border) }
.part .fields { grid-template-columns: repeat(auto-fit, minmax(7rem, 1fr)); gap: .5rem 1rem }

/* It keeps its height while the figures are on their way, so that the buttons below stay put. */
.forecast { display: grid; align-content: center; gap: 0; min-height: 5.5rem }
.forecast p { margin: 0 }
