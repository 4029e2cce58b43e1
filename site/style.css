@import "stet/look";

/* The build works out the page's colors from this one. */
@palette { color: #4d7c0f; gray: warm }

/* The frame */
.logo { width: 1.75rem; height: 1.75rem; flex: none }
.account { height: auto; padding-block: .375rem; text-align: start }
.account small { display: block; font-weight: 400; color: var(--muted-foreground) }
.form-dialog { width: 32rem }
.tight { --gap: .375rem }
main > section { border-block-start: 1px solid var(--border) }
main > .alert { max-width: none }
.picker input { width: 100% }
.short-form { max-width: 28rem }

/* Tables */
.two-lines { display: grid; padding-block: .25rem }
.two-lines > a { font-weight: 600 }
.two-lines > small { color: var(--muted-foreground); font-weight: 400 }
.diary .two-lines { gap: .25rem }
.has-tip { position: relative; z-index: 1 } /* This lifts it above the link that covers its row. */

/* Pallets */
.from-top { align-items: start }
.pick-fields { display: grid; grid-template-columns: minmax(0, 1fr) 9.5rem auto; gap: .5rem; align-items: start }
.pick-fields > button { margin-block-start: 1.625rem }
@media (width < 30rem) {
  .pick-fields { grid-template-columns: 1fr auto }
  .pick-fields .picker { grid-column: 1 / -1 }
}

.finding { padding-inline-start: .75rem; border-inline-start: 2px solid var(--border) }
.finding p { margin: 0 }
.finding .late { display: flex; gap: .375rem; align-items: center; color: var(--warning); font-size: .8125rem }

/* A pallet's banner and the hold list's totals take their colors from a status. */
.tinted[data-status=cleared] { --tint: var(--success-soft); --tint-ink: var(--success) }
.tinted[data-status=held] { --tint: var(--warning-soft); --tint-ink: var(--warning) }
.tinted[data-status=at_risk] { --tint: var(--destructive-soft); --tint-ink: var(--destructive) }
.banner, .total { padding: 1rem 1.25rem; border: 0; border-radius: var(--radius); background: var(--tint, var(--muted)) }

.banner { display: flex; flex-wrap: wrap; gap: .75rem; align-items: center }
.banner hgroup { flex: 1 1 16rem }
.banner > hgroup h2 { font-size: 1.375rem; color: var(--tint-ink) }
.banner > button:not(.primary) { background: var(--card); box-shadow: 0 0 0 1px var(--border) }
.pallet-details section { padding-block-start: 0; border: 0 }
@media print { .screen-only, .banner > button { display: none } }

/* The hold list */
.stats { gap: .75rem; margin-block-end: .75rem }
.total { position: relative }
.total a { color: var(--foreground); font-weight: 600; text-decoration: none }
.total a::after { content: ""; position: absolute; inset: 0 }
.total:hover a { text-decoration: underline }
.total dt + dd { color: var(--tint-ink) }
.causes { padding-block: .5rem }
@media (width < 48rem) {
  .holds .causes-cell { order: 1; grid-column: 1 / -1; flex-basis: 100% }
  .total { padding: .625rem .875rem }
}

/* Statements */
.particulars { display: grid; grid-template-columns: repeat(auto-fill, minmax(min(18rem, 45%), 1fr)); gap: .75rem 1.5rem }
.particulars dt { color: var(--muted-foreground) }
.particulars dd { margin: 0; font-weight: 600; overflow-wrap: anywhere }
.stated :is(th, td) { vertical-align: top; white-space: normal }
@media print { .validity { border: 2px solid var(--tint-ink) } } /* A printer may leave out backgrounds. */
@media print { .shell:has(.stated) .account { display: none } } /* A buyer could take that name for the issuer's. */

/* Waits */
.wait-fields { display: grid; grid-template-columns: repeat(auto-fill, minmax(12rem, 1fr)); gap: .75rem 1rem; align-items: start }

/* Signing in */
.porch { display: grid; gap: 1.25rem; align-content: center; min-height: 92dvh; max-width: 26rem; margin-inline: auto; padding: 1rem }
.porch hgroup { display: grid; gap: .5rem; justify-items: center; text-align: center; text-wrap: balance }
.porch hgroup strong { font-size: 1.5rem }
.porch .logo { width: 4.5rem; height: 4.5rem }
.porch h1 { font-size: 1.125rem }
.sign-in { width: 100%; max-width: 24rem; margin-inline: auto }
.signed-out { visibility: hidden }
.sign-in-again { width: 26rem; border: 0; background: none; box-shadow: none }
.sign-in-again[open] { display: grid; gap: 1rem }
.sign-in-again > .row { order: -1 }
.sign-in-again::backdrop { background: var(--background) }
