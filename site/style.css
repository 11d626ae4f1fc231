@import "stet/look";

/* The build works out the page's colors from this one, which is a well-baked crust. */
@palette { color: #9a3412; gray: warm }

:root {
  --font-heading: "Iowan Old Style", "Palatino Linotype", Georgia, "Liberation Serif", serif;
  --font-size: 15px;
  --radius: 10px;
  --background: light-dark(#fdfaf4, #171412);
}

/* ## The frame, which hangs under a shop's awning */

body::before {
  content: "";
  display: block;
  height: 8px;
  background: repeating-linear-gradient(90deg, #9a3412 0 28px, #f6e3c5 28px 56px);
}
.shell { min-height: calc(100dvh - 8px) }
.brand { font-family: var(--font-heading); font-size: clamp(.95rem, 4vw, 1.2rem); line-height: 1.1 }
.account-link { text-decoration: none }
main, dialog { overflow-wrap: anywhere }
h1 { font-size: clamp(1.6rem, 6vw, 2rem); line-height: 1.15 }
h2 { font-family: var(--font-heading); font-size: 1.4rem }

/* A fundraiser's five links only fit beside the name without their icons. */
@media (48rem < width < 64rem) {
  .shell > header nav { flex: none }
  .shell > header nav svg { display: none }
  .shell .brand { font-size: .9rem }
}

/* ## Forms */

.short { width: 100%; max-width: 38rem }
.pair { display: grid; grid-template-columns: repeat(auto-fit, minmax(13rem, 1fr)); gap: 1rem }

.people { align-items: start }

.sign-in { width: 100%; max-width: 24rem; margin-inline: auto }
.signed-out { visibility: hidden }
.sign-in-again { width: 26rem; border: 0; background: none; box-shadow: none }
.sign-in-again[open] { display: grid; gap: 1rem }
.sign-in-again > .row { order: -1 }
.sign-in-again::backdrop { background: var(--background) }
fieldset[name=code] { display: contents }

/* ## Trades */

/* The question stands in front of this dialog, whose edges would show around it. */
dialog.covered, dialog.covered::backdrop { opacity: 0 }

/* On a phone, a trade's three buttons go together below its name. */
@media (width < 34rem) {
  .trades > li { gap: 0 }
  .trades > li > p { flex-basis: 100% }
}

/* ## Events */

.event-cards {
  display: grid;
  grid-template-columns: repeat(auto-fill, minmax(min(26rem, 100%), 1fr));
  gap: 1rem;
}
.event-card { position: relative; display: flex; flex-direction: column; gap: .85rem }
.event-card:hover { border-color: var(--primary) }
.event-card h2 a { color: inherit; text-decoration: none }
.event-card h2 a::after { content: ""; position: absolute; inset: 0 }
.event-heading { display: flex; align-items: center; gap: 1rem; margin-inline-end: auto }
.event-heading p { margin-block: .2rem 0 }
.event-foot {
  display: flex;
  flex-wrap: wrap;
  align-items: center;
  justify-content: space-between;
  gap: .5rem;
  margin-top: auto;
  padding-top: .85rem;
  border-top: 1px dashed var(--border);
}
.event-foot:empty { display: none }
.event-foot .track { flex-basis: 100%; height: .45rem }
.excerpt { margin: 0; display: -webkit-box; -webkit-box-orient: vertical; -webkit-line-clamp: 2; overflow: hidden }
.excerpt:empty { display: none }
.about, .stats { margin-block-end: 1.75rem }
.about { max-width: 46rem; white-space: pre-line }

.date-tile {
  flex: none;
  display: grid;
  width: 3.5rem;
  overflow: hidden;
  border-radius: var(--radius);
  background: var(--selected);
  text-align: center;
}
.date-tile span {
  padding-block: .1rem;
  background: var(--primary);
  color: var(--primary-foreground);
  font-size: .7rem;
  font-weight: 600;
  letter-spacing: .08em;
  text-transform: uppercase;
}
.date-tile b { font: 700 1.6rem/2.3rem var(--font-heading) }

/* ## Contests. Exclusive money is always gold, and ordinary money teal. */

.exclusive { --kind: light-dark(#d08a12, #e9b44c); --kind-text: light-dark(#754a00, #f3cd83) }
.ordinary { --kind: light-dark(#1f7a7a, #4fb8b2); --kind-text: light-dark(#115757, #93dcd7) }
.exclusive, .ordinary { --kind-soft: color-mix(in srgb, var(--kind) 15%, transparent) }
.badge:is(.exclusive, .ordinary) { background: var(--kind-soft); color: var(--kind-text) }

.bars { display: grid; grid-template-columns: auto 1fr minmax(3.6rem, auto); align-items: center; gap: .4rem .75rem }
.bars b { text-align: end }
.track { height: .8rem; overflow: hidden; border-radius: 1rem; background: var(--secondary) }
.fill { height: 100%; border-radius: 1rem; background: var(--kind, var(--primary)); print-color-adjust: exact }

.contest { display: grid; grid-template-columns: minmax(0, 1fr); align-items: start; gap: 1rem 2.5rem }
.contest > * { margin-block: 0 }
.contest .primary { height: auto; padding-block: .5rem; white-space: normal }
.advice { padding: .6rem .8rem; border-radius: var(--radius); background: var(--kind-soft); color: var(--kind-text) }
.amount.agreed { color: var(--foreground); font-weight: 700 }
.amount.declined { text-decoration: line-through }
.accept { margin-inline-end: .4rem; background: var(--kind-soft); color: var(--kind-text) }
.accept:hover { background: color-mix(in srgb, var(--kind) 28%, transparent) }
.accept + .amount { display: inline-block; min-width: 3.2rem }
.bidder { display: grid; justify-items: start; gap: .15rem; padding-block: .35rem }
.bidder small { font-weight: 400 }
.reasons > li { display: grid; grid-template-columns: 8rem minmax(0, 1fr); gap: 1rem }

/* On a narrower screen, the offers' buttons wouldn't fit beside the comparison. */
@media (min-width: 72rem) {
  .contest { grid-template-columns: 22rem minmax(0, 1fr) }
}

/* ## A business's own offer */

.spread { justify-content: space-between }
.with-icon { display: flex; align-items: center; gap: .5rem }
.option { display: grid; align-content: start; gap: .4rem; padding: 1rem; border-radius: var(--radius); background: var(--kind-soft) }
.option > small, .option dt { color: var(--kind-text) }
.own-amounts dd { margin: 0; font: 700 2rem/1.1 var(--font-heading) }

/* ## Statements */

.row.balance { --gap: .35rem; flex-wrap: wrap }
.transfer, .statement .stats { margin: 0 }
.money td:not(.wrap) { overflow-wrap: normal }
.statements { align-items: start }
.entries > li > div, .entries small { white-space: normal }
.entries small { display: block }

/* A long figure takes a line to itself, and isn't split. */
.money .stats, .figures { display: flex; flex-wrap: wrap }
:is(.money .stats, .figures) > div { flex: 1 1 8rem; min-width: max-content }

/* ## The report */

.verdict { color: var(--foreground); font-size: 1.15rem }
.trade-tallies > li { display: grid; grid-template-columns: minmax(0, 1fr); gap: .5rem 2rem }

@media (min-width: 48rem) {
  .trade-tallies > li { grid-template-columns: 15rem minmax(0, 1fr) }
}

/* On a tablet, the decisions' eight columns only fit if they're close, and their words can wrap. */
@media (48rem < width < 64rem) {
  .decisions tr > * { min-width: 0; padding-inline: .3rem }
  .decisions tbody tr > * { white-space: normal; overflow-wrap: normal }
}

/* If long names or figures make that table scroll even so, "Not collected" stays in view. */
@media (width > 48rem) {
  .decisions tr > :last-child {
    position: sticky;
    inset-inline-end: 0;
    border-inline-start: 1px solid var(--border);
    background: var(--row-background, var(--background));
  }
}

/* ## The welcome screen */

.welcome { display: grid; gap: 2rem 5rem; max-width: 66rem; margin-inline: auto; padding: 2rem 1.25rem }
.welcome .brand { color: var(--primary-text) }

@media (min-width: 56rem) {
  .welcome { grid-template-columns: minmax(0, 1fr) 24rem; padding-top: 16vh }
  .welcome h1 { font-size: 3rem }
  .welcome .sign-in { grid-row: span 2; align-self: center }
}
