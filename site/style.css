@import "stet/look";

/* The build works out the page's colors from this one. `stet doc PAGE-PARTS.look` has the other settings, and the classes. */
@palette { color: #c2410c; gray: warm; buttons: ink }

:root { --numerals: ui-monospace, "SF Mono", Menlo, Consolas, monospace }

.sign-in { width: 100%; max-width: 24rem; margin-inline: auto }
.signed-out { visibility: hidden }
.sign-in-again { width: 26rem; border: 0; background: none; box-shadow: none }
.sign-in-again[open] { display: grid; gap: 1rem }
.sign-in-again > .row { order: -1 }
.sign-in-again::backdrop { background: var(--background) }
fieldset[name=code] { display: contents }

.porch { --stake-width: 14%; max-width: 26rem; margin-inline: auto; padding: 10vh 1rem 2rem }
.porch > p { text-align: center }
.porch > .brand { display: flex; justify-content: center; align-items: center; gap: .5rem; font-size: 1.4rem; font-weight: 700; color: inherit; text-decoration: none }
.brand svg { color: #f97316; fill: currentColor }

.panels { display: grid; grid-template-columns: repeat(auto-fit, minmax(min(100%, 26rem), 1fr)); gap: 1.25rem }
.panels > * { align-content: start }
.fields { display: grid; grid-template-columns: repeat(auto-fit, minmax(8rem, 1fr)); gap: 1rem }
.short-form { max-width: 26rem }

/* A dialog would otherwise take these from the table cell that opens it. */
dialog { text-align: start; white-space: normal }
dialog:has(.issue) { width: 36rem }
.who { text-align: start; line-height: 1.15 }
.who small { display: block; font-weight: 400; color: var(--muted-foreground) }

/* Each class of point has a color and a pattern, so that it can be told without the color. */
.is-new { --flag: light-dark(#0f9488, #2dd4bf); --fill: var(--flag) }
.is-redesigned { --flag: light-dark(#5b5bd6, #9b9bff); --fill: radial-gradient(#fff6 1px, transparent 1.5px) 0 0 / 6px 6px var(--flag) }
.is-repeat { --flag: light-dark(#ea580c, #fb923c); --fill: repeating-linear-gradient(135deg, #fff5 0 2px, transparent 2px 7px) var(--flag) }
.swatch { display: inline-block; flex: none; width: .8rem; height: .8rem; border-radius: 3px; background: var(--fill) }
.bar { position: relative; isolation: isolate; height: .75rem; border-radius: 4px; overflow: hidden }
.stretch { position: absolute; inset-block: 0; contain: strict; min-width: 1px; background: var(--fill); print-color-adjust: exact }
.small-strip { width: 10rem; max-width: 100% }
.row:empty { display: none }
.verdict { margin: 0; font-size: 1.25rem; font-weight: 650 }

.order, .record { max-width: none }
.record > :is(.fields, :has(> label)) { max-width: 32rem }
.replaced { display: grid; gap: .75rem }
.record :not(.strip, footer) > button + button { margin-left: 0.5rem; }
.order-cards { display: grid; grid-template-columns: 21rem 1fr; align-items: start; gap: 1.25rem }
@media (width < 52rem) { .order-cards { grid-template-columns: 1fr } }

/* The cost and Send stay at the foot of the window. The look's bars are a 3.25rem header, and on a phone the nav that's below these. */
.order { display: flex; flex-direction: column; align-items: stretch }
.send-bar { position: sticky; bottom: calc(var(--look-bars) - 3.25rem); z-index: 1; display: flex; flex-wrap: wrap; align-items: center; gap: .5rem 1rem; padding-block: .75rem; box-shadow: 0 0 1rem #0002 }
.send-bar p { margin: 0 }
.send-bar footer { display: flex; gap: .5rem; margin: 0 0 0 auto }
.order-cards :is(input, select, textarea) { scroll-margin-bottom: 13rem }

/* Send can be pressed from anywhere on the form, so its refusal stays in view too. */
.order > .form-error { order: -1; position: sticky; top: 3.75rem; z-index: 1 }

/* A tablet has the whole bar and the whole table, with less room for them. */
.brand { flex: none; white-space: nowrap }
@media (40rem < width < 64rem) {
  .who, .shell nav svg { display: none }
  .stats { grid-template-columns: repeat(4, 1fr) }
  .small-strip { width: 4.5rem }
}
