.player { display: grid; gap: 0.5rem; margin-top: 0.375rem }

.transport { display: flex; flex-wrap: wrap; align-items: center; gap: 0.25rem }
.play { min-width: 6.5rem; margin-right: 0.25rem }
.step-count { flex: 1 0 8.5rem; color: var(--muted-foreground); font-variant-numeric: tabular-nums }

/* It keeps its height as the sentences change, so that nothing below it jumps. */
.narration { min-height: 2lh; margin: 0; font-variant-numeric: tabular-nums }

@media (width < 40rem) {
  .narration { min-height: 3lh }
}
