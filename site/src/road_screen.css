.legend { display: flex; flex-wrap: wrap; gap: .5rem 2.5rem; margin-block: 1.5rem; padding: 0; list-style: none }
.legend li { display: flex; align-items: center; gap: .75rem; line-height: 1.3 }
.legend small { display: block; color: var(--muted-foreground) }
.legend .swatch { width: 2.25rem; height: 1.75rem }

.lane { display: grid; grid-template-columns: 12rem 1fr; align-items: center; gap: .25rem 1rem }
.lane h2 { font-size: 1rem; overflow-wrap: anywhere }
.lane p { margin: 0; font-size: .8125rem }
.lane .bar { height: 2.5rem }

/* Where nothing has been staked, the lane is bare road. */
.paved.is-new {
  background: linear-gradient(90deg, #facc15 55%, transparent 0) left center / 22px 2px repeat-x #44403c;
}
.lane .stretch.is-new { min-width: 0; background: none }

/* Stakes go over bare road, so that even one shows. */
.lane .stretch:not(.is-new) { z-index: 1 }

.ruler { position: relative; height: 1.6rem; border-bottom: 1px solid var(--input); font: .75rem var(--numerals); color: var(--muted-foreground) }
.ruler span { position: absolute; inset-block: 0; translate: -50% }
.ruler span::after { content: ""; position: absolute; left: 50%; bottom: 0; height: .4rem; border-left: 1px solid var(--input) }

@media (width < 44rem) {
  .lane { grid-template-columns: 1fr }
}
