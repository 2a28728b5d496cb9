/* The booking dialog. It hangs from the top, so its fields stay put while the preview changes. */

dialog.booking { width: 46rem; max-width: calc(100vw - 1rem); margin-top: min(6vh, 3rem); max-height: 92dvh }
dialog.booking form { max-width: none; grid-template-columns: minmax(0, 1fr) }
.entry-fields { display: grid; grid-template-columns: repeat(4, minmax(0, 1fr)); gap: 0.75rem }
.entry-fields .note { grid-column: span 2 }

.preview { --gap: 0.75rem; transition: opacity 0.15s 0.2s }
.preview.is-stale { opacity: 0.5 }
.preview .paddock { padding: 0 }
.preview h3, .suggestions h3 { color: var(--muted-foreground); font-size: 0.8rem; font-weight: 550 }
.verdict { max-width: none }
.verdict p:first-child { font-weight: 600 }

.suggestions { display: grid; grid-template-columns: repeat(auto-fill, minmax(min(17rem, 100%), 1fr)); gap: 0.5rem }
.suggestions h3 { grid-column: 1 / -1 }
.choice {
  display: flex;
  align-items: center;
  justify-content: start;
  gap: 0.75rem;
  padding: 0.55rem 0.75rem;
  border: 1px solid var(--border);
  border-radius: var(--radius);
  text-align: start;
  white-space: normal;
}
.choice svg { flex: none; width: 1.25rem; height: 1.25rem; color: var(--primary-text) }
.choice span { display: grid }
.choice small { color: var(--muted-foreground) }
.choice:hover { background: var(--muted) }
.choice[aria-pressed="true"] { border-color: var(--ring); background: var(--selected); box-shadow: 0 0 0 1px var(--ring) }

.given-up { max-width: none }
.given-up > div { min-width: 0; overflow-wrap: anywhere }
.given-up .day-list { max-height: none }

dialog.booking footer > .danger { margin-inline-end: auto }

/* The dialog for a closure or a rest has the same frame. */
.period-fields > small { grid-column: 1 / -1; margin-top: -0.35rem }
.period-fields .double { grid-column: span 2 }
.substitutes { display: flex; flex-flow: row wrap; gap: 0.35rem 1.25rem; max-height: 9rem; overflow-y: auto }
.effects { max-width: none }
.effects > div { flex: 1; min-width: 0 }
.effects .day-list { display: grid; gap: 0.35rem; max-height: 15rem }
.effects li { display: grid; grid-template-columns: 6.5rem 1fr; margin: 0 }
.effects li p { margin: 0 }

.trouble {
  position: absolute;
  z-index: 2;
  inset-block: -2px;
  min-width: 4px;
  border: 2px solid var(--destructive);
  border-radius: 0.35rem;
  background: color-mix(in srgb, var(--destructive) 18%, transparent);
}

@media (max-width: 44rem) {
  .entry-fields { grid-template-columns: repeat(2, minmax(0, 1fr)) }
  .entry-fields .note { grid-column: auto }
  .effects li { grid-template-columns: 1fr }
}
