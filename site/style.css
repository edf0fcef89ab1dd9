@import "stet/look";

/* The build works out the page's colors from this one. `stet doc PAGE-PARTS.look` has the other settings, and the classes. */
@palette { color: #3d7a2a; gray: warm }

:root { --font-heading: "Iowan Old Style", "Palatino Linotype", Palatino, Georgia, serif }

.account-link { display: flex; align-items: center; gap: .5rem; color: inherit; text-decoration: none }
.count { margin-inline-start: .35rem; padding: 0 .4rem; border-radius: 1rem; background: var(--primary); color: var(--primary-foreground); font-size: .75rem; font-weight: 600 }
.field-row { display: grid; grid-template-columns: repeat(auto-fit, minmax(8rem, 1fr)); gap: 1rem }
.trades { display: grid; grid-template-columns: repeat(auto-fit, minmax(14rem, 1fr)); gap: .75rem }
.trades label { padding: 1rem; cursor: pointer }
.trades label:has(:checked) { border-color: var(--primary); box-shadow: 0 0 0 1px var(--primary) }
.trades small { display: block }

.sign-in { width: 100%; max-width: 24rem; margin-inline: auto }
.signed-out { visibility: hidden }
.sign-in-again { width: 26rem; border: 0; background: none; box-shadow: none }
.sign-in-again[open] { display: grid; gap: 1rem }
.sign-in-again > .row { order: -1 }
.sign-in-again::backdrop { background: var(--background) }
fieldset[name=code] { display: contents }
.row-buttons { display: inline-flex; gap: .25rem }
.row-buttons button { margin: 0 }
.shell > main.narrow { max-width: 38rem; margin-inline: auto }
.shell > main > .stats { margin-bottom: 2rem }
.shell > main > .alert { max-width: none }
dialog.roomy { width: 36rem }

.plant { display: flex; align-items: center; gap: .75rem; min-width: 0; overflow-wrap: anywhere }
.plant strong { font-weight: 600 }
.plant small:not(.narrow-only) { display: block }
.plant small { color: var(--muted-foreground); font-weight: 400 }

/* The drawings of plants. Their lengths are in inches. */
:root { --sky: light-dark(#f1f5e8, #232a1f) }
.thumbnail { flex: none; width: 2.5rem; height: 2.5rem; border-radius: .5rem; background: var(--sky) }
.stems { fill: none; stroke: light-dark(#4b7d38, #6aa652); stroke-width: .32; stroke-linecap: round }
.leaves { fill: light-dark(#5a9a45, #4f8f3e) }
.blooms { stroke: #0003; stroke-width: .08 }
.pots { fill: light-dark(#b9693f, #a85f39) }

/* The board */
.welcome-note { background: var(--sky) }
.growers { display: grid; grid-template-columns: repeat(auto-fill, minmax(min(20rem, 100%), 1fr)); gap: 1rem; margin-bottom: 2rem; padding: 0; list-style: none }
.growers > li { margin: 0 }
.grower { position: relative; display: block; height: 100%; padding: 0; overflow: hidden; color: inherit; text-decoration: none }
.grower:hover { border-color: var(--primary) }
.grower > svg { display: block; width: 100%; height: 6.5rem; background: var(--sky); border-bottom: 4px solid light-dark(#cdb590, #66553d) }
.grower > div { display: grid; gap: .25rem; padding: .875rem 1rem 1rem; overflow-wrap: anywhere }
.grower > .badge { position: absolute; top: .625rem; right: .625rem; background: var(--primary); color: var(--primary-foreground) }
.grower p { margin: 0; display: flex; align-items: center; gap: .4rem; color: var(--muted-foreground); font-size: .875rem }
.grower p svg { flex: none }

/* A table with the carts beside it */
.workbench { display: grid; grid-template-columns: minmax(0, 1fr) 26rem; gap: 1.5rem; align-items: start }
.facts { display: flex; flex-wrap: wrap; gap: .25rem 1.25rem }
.facts > span { display: inline-flex; align-items: center; gap: .35rem }
.figure small { display: block; color: var(--primary-text); font-size: .75rem; white-space: nowrap }
.stepper { display: inline-flex; align-items: center; gap: .25rem }
.stepper form { display: contents }
.stepper input { width: 3.25rem; min-height: 0; padding: .25rem; text-align: center; color: var(--muted-foreground) }
.stepper.picked input { border-color: var(--primary); background: var(--sky); color: inherit; font-weight: 600 }

.side-panel { display: grid; gap: .875rem; padding: 1rem }
.side-panel .carts.many { max-height: 23rem; overflow-y: auto }
.side-panel > header { display: flex; align-items: center; justify-content: space-between; min-height: 2rem }

.bill { display: grid; grid-template-columns: 1fr; gap: .25rem; margin: 0; font-variant-numeric: tabular-nums }
.bill > div { display: flex; align-items: center; justify-content: space-between; gap: 1rem }
.bill dd { margin: 0 }
.bill .total, .bill .total dt { color: inherit; font-weight: 600 }
.bill .per-tray { margin-top: .25rem; padding: .5rem .75rem; border-radius: var(--radius); background: var(--sky) }
.bill .per-tray dt { color: inherit; font-weight: 600 }
.bill .per-tray small { display: block; color: var(--muted-foreground); font-weight: 400 }
.bill .per-tray dd { color: var(--primary-text); font: 700 1.6rem var(--font-heading) }

.running-total {
  position: sticky; bottom: .75rem; z-index: 3; display: flex; align-items: center; gap: .75rem; padding: .75rem 1rem;
  border-radius: var(--radius); background: var(--primary); color: var(--primary-foreground); text-decoration: none;
}
.running-total span { flex: 1 }

@media (width <= 40rem) {
  .running-total { bottom: 4.5rem }
}

@media (width < 75rem) {
  .workbench { grid-template-columns: minmax(0, 1fr) }
  .order-sheet + aside { order: -1 }
}

@media screen and (width >= 75rem) {
  .shell > header { padding-inline: max(2.5rem, (100% - 83rem) / 2) }
  .shell > main:not(.narrow) { max-width: 88rem }
  .workbench > aside { position: sticky; top: 4.25rem; max-height: calc(100dvh - 5rem); overflow-y: auto }
  .running-total { display: none }

  /* The drawings shrink in a short window, to leave room for the rest of the panel. */
  .side-panel .carts svg { max-height: clamp(9rem, 100dvh - 38.5rem, 16rem) }

  /* A panel that's still too long says so. The words stick to its edge, and at its end they slide under a blank strip. */
  .workbench > aside { display: flex; flex-direction: column; padding-bottom: 0; scroll-padding-bottom: 2rem }
  .workbench > aside > * { flex: none }
  .workbench > aside::before, .workbench > aside::after { order: 1; flex: none; height: 1.375rem; margin-inline: -1rem }
  .workbench > aside::before {
    content: "Scroll for more ↓" / ""; position: sticky; bottom: 0; margin-top: -.625rem; border-top: 1px solid var(--border);
    background: var(--sky); color: var(--primary-text); font-size: .8rem; font-weight: 600; line-height: 1.25rem; text-align: center;
  }
  .workbench > aside::after { content: ""; position: relative; margin-top: -2.25rem; background: inherit }
}

/* The drawings of carts */
.carts { display: grid; gap: .75rem .5rem; justify-items: center }
.carts.several { grid-template-columns: repeat(auto-fill, minmax(9.5rem, 1fr)) }
.carts.many { grid-template-columns: repeat(auto-fill, minmax(7rem, 1fr)) }
.carts figure { width: 100%; margin: 0; break-inside: avoid }
.carts svg { display: block; width: 100%; height: auto; max-height: 16rem }
.carts figcaption { margin: 0; color: var(--muted-foreground); font-size: .75rem; text-align: center }
.side-panel .carts.many figcaption span { display: none }
.carts text { fill: var(--muted-foreground); dominant-baseline: central }
.carts .headroom { text-anchor: middle }
.carts .backdrop { fill: var(--sky) }
.carts .frame, .carts .board, .carts .wheel { fill: none; stroke: light-dark(#7c8782, #8e9994); stroke-linejoin: round }
.carts .board { stroke-width: .45 }
.carts .wheel { stroke: light-dark(#3c423f, #b4bcb8) }
.carts .gap { fill: none; stroke: var(--primary-text); stroke-width: .22; stroke-dasharray: .8 .7 }
.carts .tray rect { fill: transparent }
.carts .tray:hover rect { fill: light-dark(#dcebc4, #39472f) }

/* Free rides */
.free-rides { display: grid; gap: .5rem; padding-top: .875rem; border-top: 1px solid var(--border) }
.free-rides ul { display: grid; gap: .5rem; margin: 0; padding: 0; list-style: none }
.free-rides li { margin: 0 }
.free-rides li > span { flex: 1 }
.free-rides p, .free-rides small, .free-rides .muted { font-size: .8rem }
.ride { flex: none; min-width: 3.25rem; border: 1px dashed var(--primary-text); background: var(--sky); color: var(--primary-text); font-weight: 600 }

/* The list of offers */
.counter-tag { display: block; color: var(--muted-foreground); font-weight: 400 }
.other-side { padding-block: .25rem; overflow-wrap: anywhere }
.other-side .row-link { font-weight: 600 }
.other-side .phone { white-space: pre-wrap }

/* These lie over the row's link, so that they can be selected and copied. */
.other-side .address, .other-side .phone { position: relative; z-index: 1; width: fit-content; font-weight: 400; cursor: text }

/* An offer */
.order-sheet .carts { grid-template-columns: repeat(auto-fit, minmax(min(13rem, 100%), 1fr)) }
.order-sheet .carts:not(.many) svg { max-height: 21rem }
.side-panel form, .side-panel .answer, .remark { padding-top: .875rem; border-top: 1px solid var(--border) }
.side-panel form { gap: .625rem }
.side-panel form p { font-size: .8rem }
.side-panel form button, .side-panel .answer button { flex: 1; width: 100% }
.side-panel p { margin: 0 }
.remark p { overflow-wrap: anywhere; white-space: pre-line }
.relisting { overflow-wrap: anywhere; white-space: pre-wrap }
.standing p { margin: 0 }
.standing ul { margin: .5rem 0 0 }
.remark h3 { margin: 0 0 .25rem }
.loading-list { display: grid; grid-template-columns: repeat(auto-fit, minmax(min(20rem, 100%), 1fr)); gap: .75rem; margin-top: 1rem }
.loading-list h2 { grid-column: 1 / -1 }
.loading-list h2 small { font-weight: 400 }
.loading-list .card { padding: 1rem; break-inside: avoid }
.loading-list ol { margin: .5rem 0 0; overflow-wrap: anywhere }

.loading-list li + li { margin-top: .4rem }
.shelf-load { display: grid; grid-template-columns: 3.25em minmax(0, 1fr); gap: .25rem }
.shelf-load strong { font-weight: 600 }

/* What differs in a counter-offer */
.changes { display: grid; gap: .875rem; padding: 1rem }
.changes h2, #send h2 { margin: 0 }
#send { scroll-margin-top: 4.5rem }
.comparison { display: flex; flex-wrap: wrap; gap: .5rem; margin: 0; font-variant-numeric: tabular-nums }
.comparison > div { flex: auto; padding: .5rem .75rem; border: 1px solid var(--border); border-radius: var(--radius) }
.comparison > .differs { background: var(--sky) }
.comparison dt { font-size: .8rem }
.comparison dd { margin: 0 }
.changes ul { display: grid; grid-template-columns: repeat(auto-fill, minmax(min(24rem, 100%), 1fr)); gap: .75rem 2rem; margin: 0; padding: 0; list-style: none }
.changes ul:empty { display: none }
.changes li { display: flex; align-items: center; gap: .75rem; margin: 0; break-inside: avoid }
.changes li > .badge { flex: none; justify-content: center; min-width: 4.5rem }
.changes .detail { display: block; font-size: .875rem }

@media print {
  .screen-only { display: none }
}

/* What a visitor sees */
.welcome { display: grid; grid-template-columns: repeat(auto-fit, minmax(min(22rem, 100%), 1fr)); gap: 2rem 4rem; align-items: center; align-content: center; max-width: 66rem; min-height: 100dvh; margin-inline: auto; padding: 2rem 1.25rem }
.pitch { display: grid; gap: 1rem }
.pitch > * { margin: 0 }
.pitch h1 { font-size: clamp(2rem, 5vw, 3rem); line-height: 1.05 }
.pitch h1 + p { color: var(--muted-foreground); font-size: 1.1rem }
.pitch .wordmark { display: flex; align-items: center; gap: .5rem; color: var(--primary-text); font: 700 1.25rem var(--font-heading) }
.pitch .carts svg { width: auto; max-width: 100%; height: 22rem; max-height: none }
.pitch figcaption { display: none }

@media (width < 52rem) {
  .pitch .carts svg { height: 12rem; margin-inline: auto }
}
