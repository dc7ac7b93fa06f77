/* The last label has room beyond the end of the axis, and the Now flag has a row under the labels. */
.chart { --names: 4.5rem; --last-label: 4.5rem; --label-row: 1.2rem; --stall: light-dark(#c62828, #e5534b) }
.chart > header { display: flex; flex-wrap: wrap; gap: 0.5rem 1.5rem; align-items: center }
.chart > header > h2 { margin-inline-end: auto }

.legend { display: flex; flex-wrap: wrap; gap: 0.25rem 1rem; margin: 0; padding: 0; list-style: none; font-size: 0.85em }
.legend > li { display: flex; gap: 0.4rem; align-items: center; margin: 0; color: var(--muted-foreground) }

.timeline { overflow-x: auto; padding-bottom: 0.25rem }
.lanes { position: relative; padding: calc(2 * var(--label-row)) var(--last-label) 0 0 }
.lane { display: grid; grid-template-columns: var(--names) 1fr; height: 2.1rem }
.lane:nth-child(2) { height: 2.6rem; padding-bottom: 0.5rem }
.lane:has(.truck-mark) { height: 1.7rem }
.lane-name {
  position: sticky;
  left: 0;
  z-index: 3;
  align-content: center;
  background: var(--background);
  color: var(--muted-foreground);
  font-size: 0.85em;
}
.track { position: relative }

.backdrop { position: absolute; inset: 0 var(--last-label) 0 var(--names); pointer-events: none }
.backdrop > * { position: absolute; top: 0; bottom: 0 }
.tick { padding-left: 0.3rem; border-left: 1px solid var(--border); color: var(--muted-foreground); font-size: 0.8em; white-space: nowrap }
.tick > span { display: block; line-height: 1.1rem }
.band { top: calc(2 * var(--label-row)); background: color-mix(in srgb, var(--stall) 13%, transparent) }
.now { top: var(--label-row); z-index: 2; border-left: 2px solid var(--primary) }
.now > span { display: block; padding: 0 0.3rem; line-height: 1.1rem; background: var(--primary); color: var(--primary-foreground); font-size: 0.75em }

.bar {
  position: absolute;
  inset-block: 3px;
  display: flex;
  gap: 0.35rem;
  align-items: center;
  overflow: hidden;
  container-type: inline-size;
  border-right: 1px solid var(--background);
  border-radius: 4px;
  background: var(--fill);
  color: var(--ink);
  font-size: 0.85em;
  white-space: nowrap;
}
.bar.wash, .bar.stall { justify-content: center }
.bar.dry > b { padding-left: 0.35rem }
.bar.stall, .swatch.stall {
  background: repeating-linear-gradient(135deg, #c62828 0 6px, #b01f1f 6px 12px);
  color: white;
}
.bar.leftover, .swatch.leftover { outline: 2px dashed var(--edge, var(--muted-foreground)); outline-offset: -2px }
.bar.leftover { background: color-mix(in srgb, var(--fill) 30%, var(--background)); color: var(--foreground) }
.overdue { position: absolute; right: 0; bottom: 0; height: 4px; background: var(--stall) }
.swatch.overdue { position: static; height: 4px; border-radius: 0; background: var(--stall) }

/* A label is left off a bar that's too short for it. */
@container (width < 4.4rem) { .bar > span { display: none } }
@container (width < 2.8rem) { .bar.stall > b { display: none } }
@container (width < 1rem) { .bar > b { display: none } }

.truck-mark {
  position: absolute;
  inset-block: 3px;
  display: flex;
  gap: 0.3rem;
  align-items: center;
  justify-content: end;
  padding-right: 0.25rem;
  border-right: 2px solid;
  color: var(--muted-foreground);
  font-size: 0.8em;
}
.truck-mark > span { overflow: hidden; text-overflow: ellipsis; white-space: nowrap }
.truck-mark.missed { color: var(--destructive); font-weight: 600 }

@media (prefers-reduced-motion: no-preference) {
  .bar, .band { transition: left 0.3s, width 0.3s }
}
