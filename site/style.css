@import "stet/look";

/* The build works out the page's colors from this one. `stet doc PAGE-PARTS.look` has the other settings, and the classes. */
@palette { color: #4d7c0f; gray: warm }

/* The frame */
.logo { width: 1.75rem; height: 1.75rem; flex: none }
.account { height: auto; padding-block: .375rem; text-align: start }
.account small { display: block; font-weight: 400; color: var(--muted-foreground) }
.form-dialog { width: 32rem }
.tight { --gap: .375rem }
.short-form { max-width: 28rem }

/* Tables */
.two-lines { display: grid; padding-block: .25rem }
.two-lines > a { font-weight: 600 }
.two-lines > small { color: var(--muted-foreground); font-weight: 400 }
.has-tip { position: relative; z-index: 1 } /* This lifts it above the link that covers its row. */

/* Pallets */
.from-top { align-items: start }
.pick-fields { display: grid; grid-template-columns: minmax(0, 1fr) 9.5rem auto; gap: .5rem; align-items: start }
.pick-fields > button { margin-block-start: 1.625rem }
.finding { padding-inline-start: .75rem; border-inline-start: 2px solid var(--border) }
.finding p { margin: 0 }
.finding .late { display: flex; gap: .375rem; align-items: center; color: var(--warning); font-size: .8125rem }

.banner { display: flex; flex-wrap: wrap; gap: .75rem; align-items: center; padding: 1rem 1.25rem; border-radius: var(--radius); background: var(--secondary) }
.banner hgroup { flex: 1 1 16rem }
.banner > hgroup h2 { font-size: 1.375rem; color: var(--banner-ink) }
.banner-cleared { background: var(--success-soft); --banner-ink: var(--success) }
.banner-held { background: var(--warning-soft); --banner-ink: var(--warning) }
.banner-at_risk { background: var(--destructive-soft); --banner-ink: var(--destructive) }
@media print { .screen-only, .banner > button { display: none } }

/* Waits */
.wait-fields { display: grid; grid-template-columns: repeat(auto-fill, minmax(12rem, 1fr)); gap: .75rem 1rem; align-items: start }

/* Signing in */
.porch { display: grid; gap: 1.25rem; align-content: center; min-height: 92dvh; max-width: 26rem; margin-inline: auto; padding: 1rem }
.porch hgroup { display: grid; gap: .5rem; justify-items: center; text-align: center; text-wrap: balance }
.porch hgroup strong { font-size: 1.5rem }
.porch .logo { width: 4.5rem; height: 4.5rem }
.porch h1 { font-size: 1.125rem }
.sign-in { width: 100%; max-width: 24rem; margin-inline: auto }
.signed-out { visibility: hidden }
.sign-in-again { width: 26rem; border: 0; background: none; box-shadow: none }
.sign-in-again[open] { display: grid; gap: 1rem }
.sign-in-again > .row { order: -1 }
.sign-in-again::backdrop { background: var(--background) }
