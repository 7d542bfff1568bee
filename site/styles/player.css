.player { display: grid; gap: 0.5rem; margin-top: 0.375rem }

.transport { display: flex; flex-wrap: wrap; align-items: center; gap: 0.25rem }
.play { min-width: 6.5rem; margin-right: 0.25rem }
.step-count { flex: 1 0 8.5rem; color: var(--muted-foreground); font-variant-numeric: tabular-nums }

/* It keeps its height as the sentences change, so that nothing below it jumps. */
.narration { --lines: 2; min-height: calc(var(--lines) * 1lh); margin: 0; font-variant-numeric: tabular-nums }
.narration.with-culverts { min-height: calc((var(--lines) + 1) * 1lh) }

@media (width >= 86rem) {
  .narration { --lines: 1 }
}

@media (width < 40rem) {
  .narration { --lines: 3 }
}

figure { margin: 0 }
figcaption { margin-top: 0.25rem; color: var(--muted-foreground); font-size: 0.75rem }

.side-view { display: flex; gap: 0.5rem; height: 5.5rem }

.axis {
  display: flex;
  flex-direction: column;
  justify-content: space-between;
  color: var(--muted-foreground);
  font-size: 0.6875rem;
  text-align: right;
  white-space: nowrap;
}

.plot { position: relative; flex: 1; border-radius: 4px; background: rgb(88 168 222 / 0.1) }
.plot svg { position: absolute; width: 100%; height: 100%; border-radius: inherit }
.plot .water { fill: #58a8de }
.plot .land { fill: #bdb485 }
.plot .gap-pin { --size: 1rem; position: absolute; z-index: 1; translate: -50% -115%; pointer-events: none }
.plot:has(:focus-visible) { outline: 2px solid var(--ring); outline-offset: 2px }

/* Each pin lists the widths at which a larger pond's is in its way. They come from spacing.stet. */
.timeline .plot { container: timeline / inline-size }
@container timeline (width < 14rem) { .plot [data-crowded-at~="12"] { display: none } }
@container timeline (14rem <= width < 16rem) { .plot [data-crowded-at~="14"] { display: none } }
@container timeline (16rem <= width < 18rem) { .plot [data-crowded-at~="16"] { display: none } }
@container timeline (18rem <= width < 21rem) { .plot [data-crowded-at~="18"] { display: none } }
@container timeline (21rem <= width < 24rem) { .plot [data-crowded-at~="21"] { display: none } }
@container timeline (24rem <= width < 28rem) { .plot [data-crowded-at~="24"] { display: none } }
@container timeline (28rem <= width < 32rem) { .plot [data-crowded-at~="28"] { display: none } }
@container timeline (32rem <= width < 37rem) { .plot [data-crowded-at~="32"] { display: none } }
@container timeline (37rem <= width < 42rem) { .plot [data-crowded-at~="37"] { display: none } }
@container timeline (42rem <= width < 48rem) { .plot [data-crowded-at~="42"] { display: none } }
@container timeline (48rem <= width < 55rem) { .plot [data-crowded-at~="48"] { display: none } }
@container timeline (55rem <= width < 63rem) { .plot [data-crowded-at~="55"] { display: none } }
@container timeline (63rem <= width) { .plot [data-crowded-at~="63"] { display: none } }

.crossing { position: absolute; inset-block: 0; width: 6px; translate: -50%; border: 1.5px solid var(--ink); border-radius: 3px; background: var(--pipe) }

.still-to-come {
  position: absolute;
  inset: 0 0 0 auto;
  border-left: 2px solid var(--gap);
  background: color-mix(in srgb, var(--card) 65%, transparent);
}

/* A thumb with no width keeps the slider's steps in line with the drawing's. */
.plot input { position: absolute; width: 100%; height: 100%; margin: 0; padding: 0; appearance: none; opacity: 0; cursor: ew-resize }
.plot input::-webkit-slider-thumb { appearance: none; width: 1px; height: 5.5rem; border: 0 }
.plot input::-moz-range-thumb { width: 1px; height: 5.5rem; border: 0 }
