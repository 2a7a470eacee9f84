.strip, .tally, .reasons { margin: 0; padding: 0; list-style: none }

/* Rows of buttons would otherwise shrink to fit the strip's height, and cover each other. */
.strip { display: grid; grid-template-columns: repeat(auto-fill, minmax(var(--stake-width, 2.75rem), 1fr)); grid-auto-rows: max-content; row-gap: .9rem; max-height: 25rem; overflow: hidden auto; print-color-adjust: exact }

/* A stake is a wooden lath with a flag, standing on a piece of road that has its number. */
.stake { position: relative; display: block; padding-top: 2.9rem }
.stake::before { content: ""; position: absolute; top: 0; left: calc(50% - 12px); width: 4px; height: 2.9rem; border-radius: 1px; background: #c8a06a }
.stake .flag { position: absolute; top: 2px; left: calc(50% - 8px) }
.point {
  display: block; padding: .25rem 0 .75rem; text-align: center; font: 600 .75rem var(--numerals); color: #fafaf9;
  background: linear-gradient(#facc15 0 0) center bottom .3rem / 55% 2px no-repeat #44403c;
  box-shadow: 1px 0 #44403c;
}
.skipped::before, .skipped .flag { opacity: .14 }
.skipped .point { color: #c4bfb9; text-decoration: line-through }
.strip button { display: block; height: auto; padding: 0; border-radius: 0; background: none }

.flag { flex: none; width: 24px; height: 18px; background: var(--fill); print-color-adjust: exact }
.is-new > .flag { clip-path: polygon(0 0, 100% 50%, 0 100%) }
.is-redesigned > .flag { clip-path: polygon(0 0, 100% 0, 65% 50%, 100% 100%, 0 100%) }

.tally { display: flex; flex-wrap: wrap; gap: .25rem 1.5rem }
.tally li { display: flex; align-items: center; gap: .5rem }
.tally strong { font-size: 1.35rem }

.reasons li { display: grid; grid-template-columns: auto minmax(4.5rem, auto) 1fr; align-items: center; gap: .75rem; padding-block: .5rem; border-top: 1px solid var(--border) }
.reasons .flag { width: 16px; height: 12px }
