@import "stet/look";

/* The build works out the page's colors from this one. `stet doc PAGE-PARTS.look` has the other settings, and the classes. */
@palette { color: #c2410c; gray: warm; buttons: ink }

.sign-in { width: 100%; max-width: 24rem; margin-inline: auto }
.signed-out { visibility: hidden }
.sign-in-again { width: 26rem; border: 0; background: none; box-shadow: none }
.sign-in-again[open] { display: grid; gap: 1rem }
.sign-in-again > .row { order: -1 }
.sign-in-again::backdrop { background: var(--background) }
fieldset[name=code] { display: contents }

.porch { padding-top: 12vh }
.porch > .brand { display: flex; justify-content: center; align-items: center; gap: .5rem; font-size: 1.4rem; font-weight: 700; color: inherit; text-decoration: none }
.brand svg { color: #f97316; fill: currentColor }

.panels { display: grid; grid-template-columns: repeat(auto-fit, minmax(min(100%, 26rem), 1fr)); gap: 1.25rem }
.panels > * { align-content: start }
.fields { display: grid; grid-template-columns: repeat(auto-fit, minmax(8rem, 1fr)); gap: 1rem }
.short-form { max-width: 26rem }
.row > .short { flex: 0 0 6rem }
.who { text-align: start; line-height: 1.15 }
.who small { display: block; font-weight: 400; color: var(--muted-foreground) }
