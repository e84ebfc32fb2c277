@import "stet/look";

@palette { color: #1d4f91; gray: cool }

:root { --radius: 0.5rem }

/* A feature keeps its color on every screen. Its name is always near, so color is never the only cue. */
.color-1 { --feature: light-dark(#0b84c6, #4cb8f0) }
.color-2 { --feature: light-dark(#d9730d, #f5a04c) }
.color-3 { --feature: light-dark(#8250df, #b392f5) }
.color-4 { --feature: light-dark(#1a8f5a, #4fcf92) }
.color-5 { --feature: light-dark(#d1397f, #f581b6) }
.color-6 { --feature: light-dark(#9c8400, #dcc73f) }
.color-7 { --feature: light-dark(#0e8f96, #45d0d6) }
.color-8 { --feature: light-dark(#c9382c, #f5837a) }
.color-9 { --feature: light-dark(#3d4fd1, #8e9bf7) }
.color-10 { --feature: light-dark(#668f14, #a6d44a) }
.color-11 { --feature: light-dark(#8c5a35, #cf9f7a) }
.color-12 { --feature: light-dark(#59636e, #aab4bf) }

.account-link { display: flex; align-items: center; gap: 0.5rem; color: inherit; text-decoration: none }
.cards { display: grid; grid-template-columns: repeat(auto-fill, minmax(min(17rem, 100%), 1fr)); gap: 1rem }
.field-pair { display: grid; grid-template-columns: 1fr 1fr; gap: 1rem }
.short-form { max-width: 28rem }

main > .sign-in { margin-top: 10vh }
.emblem { width: 2.5rem; height: 2.5rem; margin-bottom: 0.5rem; color: var(--primary-text) }
.sign-in { width: 100%; max-width: 24rem; margin-inline: auto }
.signed-out { visibility: hidden }
.sign-in-again { width: 26rem; border: 0; background: none; box-shadow: none }
.sign-in-again[open] { display: grid; gap: 1rem }
.sign-in-again > .row { order: -1 }
.sign-in-again::backdrop { background: var(--background) }
fieldset[name=code] { display: contents }
.grow { flex: 1 1 12rem }
.grow input { width: 100% }
.columns.top { align-items: start }
.setup-panel { --gap: 1.25rem }
.stats + .stack { margin-top: 2rem }
.empty .row { margin-top: 0.75rem }
.brand { white-space: nowrap }
.list:empty { display: none }
.field-pair.short-first { grid-template-columns: 7rem 1fr }

/* These show a customer's name, which may be long and have no spaces. */
hgroup p, dialog h2, td.wrap { overflow-wrap: anywhere }

/* A toast may name hundreds of orders. */
.toast { max-height: 40dvh; overflow-y: auto; align-items: safe center }

.day { --gap: 0.5rem; padding: 0.875rem 1rem }
.day h2 { margin: 0; font-size: 1rem }
.day .row { --gap: 0.625rem }
.day .end { font-size: 0.875rem }
.day h2 a { color: inherit; text-decoration: none }
.day h2 a:hover { text-decoration: underline }

/* A planner's five links don't fit a tablet with their icons. */
@media (48rem <= width < 64rem) {
  .shell > header nav svg, .account-link .wide-only { display: none }
}

@media print {
  .screen-only, .shell > header .row { display: none }

  /* A drawing needs the whole width of the sheet. */
  .day { padding-inline: 0; border-inline: 0; border-radius: 0 }
}
