@import "stet/look";

/* The red of a running track. The build works out the page's other colors from it. */
@palette { color: #c2410c; gray: warm }

.sign-in { width: 100%; max-width: 24rem; margin-inline: auto }
.signed-out { visibility: hidden }
.sign-in-again { width: 26rem; border: 0; background: none; box-shadow: none }
.sign-in-again[open] { display: grid; gap: 1rem }
.sign-in-again > .row { order: -1 }
.sign-in-again::backdrop { background: var(--background) }
fieldset[name=code] { display: contents }
.form-card { max-width: 34rem }

:root {
  --track: #9a3412;
  --on-track-muted: #fed7aa;
  --cleared: light-dark(#15803d, #4ade80);
  --missed: light-dark(#b91c1c, #f87171);
  --tint: color-mix(in srgb, var(--primary) 9%, var(--background));
}

/* At the foot of a phone, messages that stay would cover the marks, or be hidden by a refusal. */
.toasts { --toasts-inset: .5rem .5rem auto auto }

.facts, .legend { display: flex; flex-wrap: wrap; gap: .25rem 1.25rem }
.facts > span, .legend > span { display: inline-flex; align-items: center; gap: .4rem }
h1 .badge { vertical-align: middle }

/* The card's cells belong to extra/data_table, so they're styled here and not in card_table.css. */
#card td { padding-block: .3rem }
#card :is(th, td):first-child { text-align: start }
#card :is(th, td):not(:first-child) { padding-inline: .5rem; text-align: center }
#card .height, #card .figure { font-variant-numeric: tabular-nums }
#card .height { min-width: 3.6rem; border-inline-start: 1px solid var(--border) }
#card .height + .figure { border-inline-start: 1px solid var(--border) }
#card :not(.round) + .round { border-inline-start: 3px double var(--primary) }
#card th.round small { display: block; font-size: .7rem; color: var(--primary) }
#card .at-bar { background: var(--tint) }
#card tr:has(.is-called) { --row-background: var(--tint) }

@media (max-width: 40rem) {
  #card :is(th, td):not(:first-child) { padding-inline: .25rem }
  #card .height { min-width: 46px }
  /* Otherwise the columns that have scrolled away show in a strip beside the names. */
  #card { margin-inline: 0; padding-inline: 0 }
}

.competition > :is(.arena, .own) { margin-block-start: 1.25rem }
.competition > .toolbar { margin-block-start: .75rem }
.competition > header { flex-wrap: nowrap }
.competition > header > .button { flex: none }
.legend { max-width: none }

.place {
  display: inline-grid; place-items: center; flex: none;
  width: 1.9rem; height: 1.9rem; border-radius: 50%;
  font-weight: 700; font-size: .85rem; color: var(--muted-foreground);
}
.place-1 { background: #fcd34d; color: #422006 }
.place-2 { background: #d6d3d1; color: #292524 }
.place-3 { background: #e7b58a; color: #431407 }
