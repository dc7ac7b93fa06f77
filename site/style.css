@import "stet/look";

/* The blue of hospital linen's stripe. Red is kept for stalls and lateness. */
@palette { color: #1f63b5; gray: cool }

.short-form { max-width: 28rem }
.field-pairs { display: grid; grid-template-columns: 1fr 1fr; gap: 1rem; align-items: start }
.field-pairs input { width: 100%; min-width: 0 }
.empty > .row { margin-top: 1rem }
.day-picker { --gap: 0 }
.unwashed-days { display: block; overflow-wrap: anywhere }
.unwashed-days > * { margin-block: 0 }

.effect { --gap: 0.75rem; padding: 0.75rem 1rem; border-radius: var(--radius); background: var(--selected) }
.comparison { display: flex; flex-wrap: wrap; gap: 0.5rem 1.75rem; margin: 0 }
.comparison dt { color: var(--muted-foreground); font-size: 0.85em; font-weight: 400 }
.comparison dd { margin: 0; font-variant-numeric: tabular-nums }

/* Each distributor has a hue. None is red. */
.color-0 { --hue: 255 }
.color-1 { --hue: 80 }
.color-2 { --hue: 160 }
.color-3 { --hue: 305 }
.color-4 { --hue: 205 }
.color-5 { --hue: 115 }
.color-6 { --hue: 340 }
.color-7 { --hue: 55 }
[class*="color-"] {
  --fill: light-dark(oklch(0.88 0.085 var(--hue)), oklch(0.78 0.095 var(--hue)));
  --edge: oklch(0.68 0.14 var(--hue));
  --ink: oklch(0.3 0.07 var(--hue));
}

.swatch { flex: none; width: 0.9rem; height: 0.9rem; border-radius: 3px; background: var(--fill) }
.place {
  display: inline-grid;
  place-items: center;
  width: 2rem;
  height: 2rem;
  border-radius: var(--radius);
  background: var(--fill);
  color: var(--ink);
  font-weight: 650;
}

/* What's causing the stalls, and what to do about them. */
.findings { display: grid; grid-template-columns: repeat(auto-fit, minmax(min(100%, 22rem), 1fr)); gap: 1rem }
.finding { --gap: 0.75rem; align-content: start }
.finding h2 { display: flex; gap: 0.5rem; align-items: center; font-size: 1rem }
.run, .culprit { padding-inline-start: 0.75rem; border-inline-start: 4px solid var(--edge) }
.run > p, .culprit > p { margin: 0 }
.held-up { margin: 0; padding: 0; list-style: none }
.held-up > li { display: flex; gap: 0.5rem; align-items: center; margin: 0.4rem 0 0 }
.pair { display: flex; flex-wrap: wrap; gap: 0.5rem 1.5rem; margin: 0; padding: 0; list-style: none }
.pair > li { display: flex; gap: 0.5rem; align-items: center; margin: 0; font-weight: 550 }
.suggested-order > header { justify-content: space-between; margin: 0 }
.suggested-order td .row { --gap: 0.15rem 0.5rem; flex-wrap: wrap; white-space: normal }
.trucks { display: block; margin: 0 }
.trucks dt { color: var(--muted-foreground); font-size: 0.85em; font-weight: 400 }
.trucks dd { display: inline-block; margin: 0 1.75rem 0 0; font-variant-numeric: tabular-nums }

/* The washing order. */
.order { display: block }
.order > * { margin-block: 0 }
.unfold { width: 100%; border-top: 1px solid var(--border); border-radius: 0 }
.order > hgroup { margin-bottom: 0.75rem }
.loads { display: block; margin: 0; padding: 0; list-style: none }

/* The first column has a handle or a lock, or else nothing. */
.loads > li {
  display: grid;
  grid-template-columns: 2rem minmax(0, 1fr);
  gap: 0;
  align-items: center;
  padding: 0;
  border: 0;
  border-top: 1px solid var(--border);
  border-radius: 0;
  background: var(--card);
}
.loads > li:has(.stalled) { background: var(--destructive-soft) }
.loads.started > li:not(:has(.stalled)) { background: var(--secondary) }
.loads > li > :first-child:not(.load-line) { justify-self: center }
.loads > li > :last-child { grid-column: 2 }
.loads .lock { width: 0.9rem; color: var(--muted-foreground) }
.load-line {
  display: grid;
  grid-template-columns: 2rem minmax(8rem, 1fr) 9rem 6.5rem 5rem 5rem 7.5rem 7rem;
  gap: 0.25rem 0.75rem;
  align-items: center;
  padding: 0.35rem 0.5rem 0.35rem 0;
  font-variant-numeric: tabular-nums;
}
.load-line.column-names { padding-inline-start: 2rem; color: var(--muted-foreground); font-size: 0.85em }
.load-line small, .load-name small { display: block; font-size: 0.85em; line-height: 1.25 }
.load-line small:not(.danger), .load-name small { color: var(--muted-foreground) }
.load-line .actions { --gap: 0.25rem; justify-content: end; flex-wrap: nowrap }
.load-name { overflow-wrap: anywhere }
.badge.midnight { display: block; width: fit-content; margin-top: 0.15rem; border: 1px solid; white-space: normal }
.load-name strong { font-weight: 550 }

@media (width > 60rem) {
  .fact .label { position: absolute; clip-path: inset(50%); width: 1px; overflow: hidden; white-space: nowrap }
}

@media (width <= 60rem) {
  .load-line {
    grid-template-columns: 2rem 3.1rem minmax(0, 1.9fr) minmax(0, 1fr) minmax(0, 1fr);
    grid-template-areas:
      "place name name actions actions"
      "leaves leaves drying ready truck"
      "leaves leaves drying verdict verdict";
    column-gap: 0.5rem;
    align-items: start;
    padding-block: 0.6rem;
  }
  .load-line.column-names { display: none }
  .load-line .load-name { grid-area: name }
  .load-line:not(:has(.actions > .primary)) .load-name { grid-column-end: -2 }
  .load-line .actions { grid-area: actions }
  .load-line .leaves { grid-area: leaves }
  .load-line .drying { grid-area: drying }
  .load-line .ready { grid-area: ready }
  .load-line .truck { grid-area: truck }
  .load-line .verdict { grid-area: verdict }
  .fact .label { display: block; color: var(--muted-foreground); font-size: 0.8em }
}

.door {
  display: grid;
  grid-template-columns: repeat(auto-fit, minmax(min(100%, 18rem), 24rem));
  gap: 2rem 4rem;
  place-content: center;
  align-items: center;
  min-height: 100dvh;
  padding: 1.5rem;
  background: linear-gradient(var(--selected), var(--background) 70%);
}
.pitch > svg { width: 3.5rem; height: 3.5rem; color: var(--primary-text) }
.pitch > .name { font-size: 2rem; font-weight: 700; line-height: 1.1; letter-spacing: -0.02em }

.signed-out { visibility: hidden }
.sign-in-again { width: 26rem; border: 0; background: none; box-shadow: none }
.sign-in-again[open] { display: grid; gap: 1rem }
.sign-in-again > .row { order: -1 }
.sign-in-again::backdrop { background: var(--background) }
fieldset[name=code] { display: contents }
