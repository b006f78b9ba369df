@import "stet/look";

/* The build works out the page's colors from this one. `stet doc PAGE-PARTS.look` has the other settings, and the classes. */
@palette { color: #17507a; gray: warm }

:root {
  --font-heading: "Iowan Old Style", "Palatino Linotype", Palatino, Georgia, serif;
  --go: light-dark(#15663c, #86dfab);
  --go-tint: light-dark(#e1f4e7, #14301f);
  --stop: light-dark(#a52a1d, #ffa99c);
  --stop-tint: light-dark(#fde9e5, #3d1a15);
  --pending: light-dark(#7d5200, #f2c667);
  --pending-tint: light-dark(#fdf0cf, #382a0b);
  --kept: light-dark(#5b3a9e, #c9b3f7);
  --kept-tint: light-dark(#eee7fb, #2a1f45);
}

/* The frame */
.shell > main.flow { max-width: 88rem }
.brand { font-family: var(--font-heading); font-size: 1.15rem }
.me { display: flex; align-items: center; gap: .5rem; color: inherit; text-decoration: none; line-height: 1.15 }
.me small { display: block; color: var(--muted-foreground); text-transform: capitalize }
.with-aside { display: grid; grid-template-columns: minmax(0, 1fr) 19rem; gap: 1.5rem; align-items: start }
.short-form { max-width: 30rem }

@media (width >= 70rem) {
  .shell > header { padding-inline: max(2.5rem, 50% - 41.5rem) }
}

@media (width < 70rem) {
  .with-aside { grid-template-columns: minmax(0, 1fr) }
}

/* The waiting list */
.grades { display: grid; grid-auto-flow: column; grid-auto-columns: minmax(min-content, 1fr); gap: .35rem; overflow-x: auto; padding: 2px }
.grade {
  display: grid; justify-items: center; justify-content: center; gap: 0; padding: .5rem .3rem; font-size: .8rem; white-space: nowrap;
  color: var(--muted-foreground); border: 1px solid var(--border); border-radius: var(--radius);
}
.grade > span:first-child { font-weight: 600; color: var(--foreground) }
.grade b { font-size: 1.35rem }
.grade.has-room b { color: var(--go) }
.grade .share { font-size: .72rem }
.grade .proposed { color: var(--go); font-weight: 600 }
.grade .reserved { color: var(--kept); font-weight: 600 }
.grade.blocks { background: var(--stop-tint); border-color: transparent }
.grade.blocks small { color: var(--stop); font-weight: 600 }
.grade[aria-pressed=true] { box-shadow: 0 0 0 2px var(--primary) }
.titled { grid-template-columns: auto 1fr; column-gap: .75rem }
.position { grid-row: span 2; align-self: center; min-width: 1.5rem; font-size: 1.1rem; font-weight: 600; color: var(--muted-foreground) }
.offered { --gap: .3rem }
.offered small { white-space: normal }
td dialog { white-space: normal; text-align: start }
.titled, .outcome { display: grid; justify-items: start }
.titled small, .outcome small { color: var(--muted-foreground); font-weight: 400; white-space: nowrap }
.outcome small, .reservation { white-space: normal; overflow-wrap: anywhere }
td .outcome { min-width: min(13.5rem, 40vw) }
.reservation { display: grid; margin-top: .2rem; font-size: .85rem; color: var(--kept) }

/* Offers and reservations */
.offers { display: grid; grid-template-columns: repeat(auto-fill, minmax(min(21rem, 100%), 1fr)); gap: 1rem }
.offers .card { display: flex; flex-direction: column }
.offers .children { margin-bottom: auto }

.effect { overflow-wrap: anywhere }

/* Places */
.places { max-width: none; grid-template-columns: minmax(0, 1fr) }
.places input { width: 5rem; text-align: end }
.places td { padding-block: .25rem }
.use { display: flex; width: 12rem; height: .6rem; overflow: hidden; border-radius: 1rem; background: var(--muted) }
.key { display: inline-block; width: .65rem; height: .65rem; margin-inline-end: .4rem; border-radius: 50% }
i.accepted { background: var(--primary) }
i.on-offer { background: #e0a422 }
i.free { background: #6fc191 }

/* On a phone, the bottom of the window belongs to the navigation. */
@media (width >= 60rem) {
  .places > footer { position: sticky; bottom: 0; padding-bottom: 1rem; background: var(--background); z-index: 3 }
  .places input { scroll-margin-bottom: 6rem }
}

@media (width < 40rem) {
  .stats { grid-template-columns: repeat(3, 1fr) }

  /* The first five columns have to fit. */
  .places :is(th, td) { padding-inline: .25rem }
  .places th { font-size: .75rem }
  .places th:not([aria-sort$=ending]) svg { display: none }
  .places input { width: 3.2rem; padding-inline: .35rem; appearance: textfield }
  .places input::-webkit-inner-spin-button { display: none }
}

/* Children */
.children { display: flex; flex-wrap: wrap; gap: .3rem; margin: 0; padding: 0; list-style: none }
.child {
  display: inline-flex; align-items: center; gap: .3rem; margin: 0; padding: .12rem .55rem .12rem .45rem;
  border: 1px solid transparent; border-radius: 1rem; font-size: .85rem; overflow-wrap: anywhere;
}
.child > span { display: flex }
.child svg { width: .85rem; height: .85rem }
.child b { white-space: nowrap }
.mark-fits { color: var(--go); background: var(--go-tint) }
.mark-reserved { color: var(--kept); background: var(--kept-tint) }
.mark-blocked { color: var(--stop); background: var(--stop-tint) }
.mark-held_back, .mark-waiting { border-color: var(--border); background: var(--card) }
.mark-offered { color: var(--pending); background: var(--pending-tint) }
.mark-accepted { color: var(--primary-foreground); background: var(--primary) }
.mark-declined, .mark-withdrawn { color: var(--muted-foreground); background: var(--muted) }

/* A family */
.family-name { font-weight: 600; overflow-wrap: anywhere }
.family-form { max-width: 44rem }
.pair { display: grid; grid-template-columns: repeat(auto-fit, minmax(15rem, 1fr)); gap: 1rem }
.child-fields { display: grid; grid-template-columns: 1fr minmax(7rem, 25%) auto; gap: .5rem; align-items: start }
.child-fields :is(input, select) { width: 100% }
.standing .child { font-size: 1rem; padding: .3rem .8rem }
.standing button.small { max-width: 100%; white-space: normal; overflow-wrap: anywhere }
.standing .row:empty { display: none }
.contact, .events { overflow-wrap: anywhere }
.notes { white-space: pre-wrap; color: var(--muted-foreground) }

/* Signing in */
.entrance { max-width: 28rem; padding-top: 10vh }
.entrance > :is(h1, p) { text-align: center }
.entrance h1 { font-size: 1.35rem }
.entrance > hgroup { display: grid; justify-items: center; text-align: center }
.entrance > hgroup svg { width: 3rem; height: 3rem; color: var(--primary-text) }
.entrance .wordmark { font: 600 1.9rem var(--font-heading); color: var(--foreground) }
.sign-in { width: 100%; max-width: 24rem; margin-inline: auto }
.signed-out { visibility: hidden }
.sign-in-again { width: 26rem; border: 0; background: none; box-shadow: none }
.sign-in-again[open] { display: grid; gap: 1rem }
.sign-in-again > .row { order: -1 }
.sign-in-again::backdrop { background: var(--background) }
