/* The booking dialog. It hangs from the top, so its fields stay put while the preview changes. */

dialog.booking { width: 46rem; max-width: calc(100vw - 1rem); margin-top: min(6vh, 3rem); max-height: 92dvh }
dialog.booking form { max-width: none; grid-template-columns: minmax(0, 1fr) }
.entry-fields { display: grid; grid-template-columns: repeat(4, minmax(0, 1fr)); gap: 0.75rem }
.entry-fields .note { grid-column: span 2 }

.preview { --gap: 0.75rem; transition: opacity 0.15s 0.2s }
.preview.is-stale { opacity: 0.5 }
.preview .paddock { padding: 0 }
.preview h3 { color: var(--muted-foreground); font-size: 0.8rem; font-weight: 550 }
.verdict { max-width: none }
.verdict p:first-child { font-weight: 600 }

.trouble {
  position: absolute;
  z-index: 2;
  inset-block: -2px;
  min-width: 4px;
  border: 2px solid var(--destructive);
  border-radius: 0.35rem;
  background: color-mix(in srgb, var(--destructive) 18%, transparent);
}

@media (max-width: 44rem) {
  .entry-fields { grid-template-columns: repeat(2, minmax(0, 1fr)) }
}
