/* The day's board, and the timelines in it. */

.day-picker { display: flex; flex-wrap: wrap; align-items: center; gap: 0.75rem }
.day-picker > input { width: auto; margin-inline-start: auto }
.week { display: flex; flex: 0 1 34rem; gap: 0.25rem }
.week a {
  display: grid;
  flex: 1;
  place-content: center;
  padding-block: 0.35rem;
  border-radius: var(--radius);
  color: inherit;
  font-size: 1.05rem;
  font-weight: 600;
  line-height: 1.25;
  text-align: center;
  text-decoration: none;
}
.week a.step { flex: 0 0 1.75rem; color: var(--muted-foreground) }
.week a:hover { background: var(--secondary) }
.week small { color: var(--muted-foreground); font-size: 0.72rem; font-weight: 500 }
.week .is-today, .week .is-today small { color: var(--primary-text) }
.week a[aria-current] { background: var(--primary); color: var(--primary-foreground) }
.week a[aria-current] small { color: inherit }

.day { display: grid; grid-template-columns: minmax(0, 1fr); gap: 0.875rem; align-items: start }
.side-cards { display: grid; grid-template-columns: repeat(auto-fill, minmax(14rem, 1fr)); gap: 0.875rem }
.side-cards .card { display: grid; grid-template-columns: minmax(0, 1fr); gap: 0.25rem; align-content: start; padding: 0.75rem 1rem }
.side-cards h2 { font-size: 1rem }
.side-cards .card > * { margin: 0 }
.side-cards .card > .row { --gap: 0.4rem; margin-top: 0.35rem }
.side-cards:not(:has(*)) { display: none }
.gate-list { display: grid; gap: 0.35rem; padding: 0; font-size: 0.85rem; list-style: none }
.gate-list li { display: grid; grid-template-columns: 4.25rem 1fr; margin: 0 }
.gate-list p { margin: 0; padding-inline-start: 0.75rem; text-indent: -0.75rem }
.booking-row { display: flex; align-items: center; gap: 0.5rem; padding-block: 0.2rem; font-size: 0.875rem }
.booking-row > :first-child { flex: 1; overflow: hidden; text-align: start; text-overflow: ellipsis; white-space: nowrap }
.booking-row svg { width: 0.85rem; color: var(--muted-foreground) }
.booking-row:disabled svg { visibility: hidden }
.booking-row:enabled:hover { color: var(--primary-text) }

@media (min-width: 64rem) {
  .day:has(.side-cards > *) { grid-template-columns: minmax(0, 1fr) 16rem }
  .side-cards { order: 1 }
}

.board, .paddock, .timeline { grid-template-columns: minmax(0, 1fr) }
.board { display: grid; gap: 0.875rem; align-content: start; min-width: 0 }
.paddock {
  --field: color-mix(in srgb, var(--grass) 15%, var(--card));
  display: grid;
  gap: 0.4rem;
  padding: 0.75rem 1rem 0.875rem;
}
.paddock.rides { --field: var(--muted) }
.paddock > header { display: flex; flex-wrap: nowrap; align-items: center; gap: 0.75rem; margin: 0 }
.paddock > header h2 { flex: 0 1 auto; margin: 0; font-family: var(--font-heading); font-size: 1.15rem }
.paddock > header p { flex: 1; margin: 0; max-width: none; font-size: 0.85rem }
.vacant { max-width: none; padding: 0.5rem 0.75rem; border-radius: 0.4rem; background: var(--field) }

.timeline { --label: 7.5rem; position: relative; display: grid; gap: 2px }
.axis { display: flex; margin-left: var(--label); color: var(--muted-foreground); font-size: 0.7rem }
.axis span { flex: 1 1 0; min-width: 0; white-space: nowrap }
.lane, .empty-lane { display: grid; grid-template-columns: var(--label) 1fr; align-items: center }
.lane > .horse-mark { align-self: start; height: 2.125rem; padding-right: 0.5rem }
.lane .track:has(.covered) { height: 3.875rem }
.track {
  position: relative;
  height: 2.125rem;
  border-radius: 0.3rem;
  background: linear-gradient(to right, var(--card) 1px, transparent 1px) 0 0 / calc(100% / var(--hours)) 100%, var(--field);
}

.bar { position: absolute; z-index: 1; top: 0.25rem; height: 1.625rem; min-width: 3px; padding-inline: 0.5px }
.bar > * {
  display: flex;
  flex-wrap: wrap;
  align-content: start;
  justify-content: start;
  gap: 0;
  width: 100%;
  height: 100%;
  min-height: 0;
  padding: 0;
  overflow: hidden;
  border-radius: 0.35rem;
  background: var(--coat);
  box-shadow: inset 0 0 0 1px #0002;
  color: var(--on-coat);
  font-size: 0.75rem;
  font-weight: 550;
}
/* A piece of text that doesn't fit wraps to a second line, which is out of sight. */
.bar > ::before { content: ""; height: 100% }
.bar span { display: flex; flex: none; align-items: center; height: 100%; padding-left: 0.45rem; white-space: nowrap }
.bar .bar-note { font-weight: 400 }
.bar > button:hover { filter: brightness(1.1); box-shadow: 0 0 0 2px var(--ring) }
.bar.ride > *, .sample.ride {
  background: repeating-linear-gradient(135deg, var(--card) 0 4px, var(--accent) 4px 6px);
  box-shadow: inset 0 0 0 1.5px var(--coat, var(--input));
  color: var(--foreground);
}
.bar.covered { top: 2rem }
.bar.covered svg { width: 0.85rem; height: 0.85rem }
.bar.covered > *, .sample.covered { border: 1.5px dashed var(--coat, var(--muted-foreground)); background: var(--card); box-shadow: none; color: var(--foreground) }

.reliance { position: relative; z-index: 1; display: flex; grid-column: 2; min-width: 0; margin-bottom: 2px }
.reliance-mark { position: absolute; top: 0; min-width: 3px; height: 2px; background: var(--warning-mark) }
.reliance p {
  flex: none;
  max-width: 100%;
  margin: 0;
  padding: 2px 0.45rem 1px;
  border-radius: 0 0 0.3rem 0.3rem;
  background: var(--warning-soft);
  color: var(--warning);
  font-size: 0.72rem;
  line-height: 1.25;
  overflow-wrap: anywhere;
}

/* This is as wide as a track and has a bar's font, so a caption can work out whether its bar has
   room for the words. If it has, the caption's size falls to zero. */
.captions {
  container-type: inline-size;
  position: relative;
  z-index: 1;
  display: flex;
  flex-wrap: wrap;
  margin: -2px 0 0 var(--label);
  font-size: 0.75rem;
  font-weight: 550;
}
.captions::before { content: ""; flex: 0 0 clamp(0%, 100% - var(--row-letters) * 1ch, var(--indent) * 1%) }
.caption {
  display: flex;
  align-items: center;
  gap: 0.35em;
  margin: 0.15em 0.35em 0.25em 0;
  padding-inline: 0.45em;
  border-radius: 0.35em;
  background: var(--muted);
  font-size: clamp(0px, (var(--letters) * 1.2ch - var(--share) * 1cqw) * 1000, 1em);
  font-weight: 450;
}
.caption .sample { width: 1.5em; height: 0.9em; border-width: min(1.5px, 1em) }

.backdrop { position: absolute; inset: 1.1rem 0 0 var(--label); pointer-events: none }
.passed { position: absolute; inset-block: 0; background: color-mix(in srgb, var(--card) 65%, transparent) }
.closure { border-inline: 1px solid var(--muted-foreground); background: color-mix(in srgb, var(--foreground) 18%, transparent) }
.backdrop .closure { position: absolute; inset-block: 0; min-width: 3px }
.passed.is-now { border-right: 2px solid var(--primary-text) }

.legend { display: flex; flex-wrap: wrap; gap: 0.25rem 1.5rem; padding: 0 0.25rem; font-size: 0.8rem; list-style: none }
.legend li { display: flex; align-items: center; gap: 0.4rem }
.sample { flex: none; width: 1.5rem; height: 0.9rem; border-radius: 0.25rem }

@media (max-width: 44rem) {
  .paddock { padding-inline: 0.625rem }

  /* Each name goes above its bars, which then have the whole width. */
  .timeline { --label: 0rem; font-size: 0.8rem }
  .lane, .empty-lane { grid-template-columns: minmax(0, 1fr) }
  .lane > :first-child, .empty-lane > :first-child { position: relative; z-index: 1 }
  .lane > .horse-mark { height: 1.4rem }
  .reliance { grid-column: 1 }
  .axis span:not(:nth-child(3n + 1)) { visibility: hidden }
  .week { gap: 0 }

  /* The list of moves is long, so on a phone it follows the paddocks. */
  .side-cards { display: contents }
  .gates { order: 1 }
}
