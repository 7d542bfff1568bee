/* The map is like a printed sheet, so its colors are the same in light and dark. */
:root {
  --ink: #17282f;
  --gap: #d9480f;
  --tie: #e0007a;
  --shore: #1c6a9e;
  --pipe: #fff3bf;
}

.ground-0 { --tint: #76a57a }
.ground-1 { --tint: #86b081 }
.ground-2 { --tint: #96ba88 }
.ground-3 { --tint: #a7c490 }
.ground-4 { --tint: #b8ce99 }
.ground-5 { --tint: #c9d7a3 }
.ground-6 { --tint: #d9deae }
.ground-7 { --tint: #e7e2b6 }
.ground-8 { --tint: #e8d8a6 }
.ground-9 { --tint: #dfc695 }
.ground-10 { --tint: #d6b888 }
.ground-11 { --tint: #cdab7d }

.water-0 { --tint: #c0e5f5 }
.water-1 { --tint: #9fd3ef }
.water-2 { --tint: #7fc0e8 }
.water-3 { --tint: #63addf }
.water-4 { --tint: #4b9ad4 }

.outlet-0 { --hue: #1d3f8f }
.outlet-1 { --hue: #8f1f55 }
.outlet-2 { --hue: #0b5d4e }
.outlet-3 { --hue: #7a3d0a }
.outlet-4 { --hue: #5b2ca0 }
.outlet-5 { --hue: #37474f }

/* The rest of the window's height is for the timeline, even with a second line of legend or words. */
.map-frame { --map-height: max(100dvh - 28rem, 21rem); container-type: inline-size; overflow: auto }

/* A cell is as large as it can be with the whole grid in view, unless that's too small to click. */
.map {
  --ruler: 1.25rem;
  --cell: clamp(
    var(--smallest-cell, 4px),
    min((100cqw - 2 * var(--ruler)) / var(--columns), max(var(--map-height) / var(--rows), 7px)),
    6rem
  );
  display: grid;
  grid-template: var(--ruler) calc(var(--rows) * var(--cell)) / var(--ruler) calc(var(--columns) * var(--cell));
  width: max-content;
  margin-inline: auto;
  padding: 0 var(--ruler) 0.5rem 0;
  user-select: none;
}

.ruler { display: flex; color: var(--muted-foreground); font-size: 0.625rem }
.ruler.across { grid-area: 1 / 2 }
.ruler.down { grid-area: 2 / 1; flex-direction: column; align-items: center }
.ruler span { container-type: inline-size; width: var(--cell); display: flex; flex: 1; align-items: center; justify-content: center }
.ruler i { font-style: normal; white-space: nowrap }

@container (width < 17px) {
  .ruler span:not(:nth-child(5n)) i { display: none }
}

.map-sheet { grid-area: 2 / 2; position: relative }
.tiles path { fill: var(--tint); shape-rendering: crispEdges }

.map-sheet > svg { display: block; width: 100%; height: 100%; border-radius: 3px }

.map-sheet > svg {
  fill: none;
  stroke-linecap: round;
  stroke-linejoin: round;

  .tiles .unseen { fill: #f3efe6; opacity: 0.66 }
  .shade { fill: rgb(50 45 20 / 0.13) }
  .grid-lines { stroke: rgb(23 40 47 / 0.08); vector-effect: non-scaling-stroke }
  .shore { stroke: var(--shore); stroke-width: 1.25; vector-effect: non-scaling-stroke }
  .frontier-wash { --tint: rgb(255 176 32 / 0.4) }
  .frontier { stroke: #e08600; stroke-width: 1.5; vector-effect: non-scaling-stroke }
  .latest { fill: white; stroke: var(--gap); stroke-width: 2.5; vector-effect: non-scaling-stroke }
  .divides { stroke: var(--ink); stroke-width: 2.5; vector-effect: non-scaling-stroke }
  .chosen-shore { stroke: #0b4f7c; stroke-width: 2.5; stroke-dasharray: 2 5; vector-effect: non-scaling-stroke }
  .way-out-edge { stroke: #0b4f7c; stroke-width: 6; vector-effect: non-scaling-stroke }
  .way-out { stroke: white; stroke-width: 2; stroke-dasharray: 3 7; vector-effect: non-scaling-stroke }
  .dried { stroke: var(--shore); opacity: 0.55; vector-effect: non-scaling-stroke }
  .lowered { fill: rgb(124 58 237 / 0.3); stroke: #6d28d9; stroke-width: 2; vector-effect: non-scaling-stroke }
  .raised { fill: rgb(92 51 16 / 0.4); stroke: #5c3310; stroke-width: 2; vector-effect: non-scaling-stroke }
  .tied { fill: rgb(255 190 225 / 0.75); stroke: var(--tie); stroke-width: 3; vector-effect: non-scaling-stroke }
  .cursor { stroke: var(--ink); stroke-width: 3; vector-effect: non-scaling-stroke }
  .arrows { stroke: var(--hue); stroke-width: 0.9; opacity: 0.75 }
}

.culvert-layer {
  path { vector-effect: non-scaling-stroke }
  .pipe-edges { stroke: var(--ink); stroke-width: 5 }
  .pipes { stroke: var(--pipe); stroke-width: 2.5 }
  .mouth-edges { stroke: var(--ink); stroke-width: clamp(7px, var(--cell) * 0.5, 14px) }
  .mouths { stroke: var(--pipe); stroke-width: clamp(4px, var(--cell) * 0.5 - 3px, 11px) }
  .directions { fill: var(--ink); stroke: var(--pipe) }

  /* These show round a pin on the same cell. */
  .first-end-edge { stroke: var(--ink); stroke-width: calc(clamp(0.85rem, var(--cell) * 0.85, 1.5rem) + 16px) }
  .first-end { stroke: #ffd43b; stroke-width: calc(clamp(0.85rem, var(--cell) * 0.85, 1.5rem) + 12px) }
}

.pin {
  position: absolute;
  left: calc((var(--column) + 0.5) * var(--cell));
  top: calc((var(--row) + 0.5) * var(--cell));
  translate: -50% -50%;
  pointer-events: none;
  --size: clamp(0.85rem, var(--cell) * 0.85, 1.5rem);
}

.outlet-pin, .gap-pin {
  display: inline-grid;
  place-items: center;
  min-width: var(--size, 1.25rem);
  height: var(--size, 1.25rem);
  color: white;
  font-size: calc(var(--size, 1.25rem) * 0.6);
  font-weight: 700;
  line-height: 1;
  white-space: nowrap;
  box-shadow: 0 0 0 1.5px white;
}

.outlet-pin { border-radius: 4px; background: var(--hue) }
.outlet-pin svg { width: 1.3em; height: 1.3em }
.gap-pin { padding-inline: 0.3em; border-radius: 1rem; background: var(--gap) }

.map .gap-pin.is-minor { --size: max(var(--cell) * 0.3, 4px); font-size: 0; box-shadow: none }

/* An outlet can be a gap too. Its two pins move apart, as far as their cell allows. */
.shares-cell { --shift: min(var(--size) * 0.5, var(--cell) * 0.45) }
.shares-cell.outlet-pin { margin-left: calc(-1 * var(--shift)) }
.shares-cell.gap-pin { margin-left: var(--shift) }

.surface { position: absolute; inset: 0; cursor: pointer; touch-action: manipulation; -webkit-tap-highlight-color: transparent }
.surface.is-editing { cursor: crosshair }

.hovered, #cursor { width: var(--cell); height: var(--cell) }
.hovered { box-shadow: inset 0 0 0 2px white, 0 0 0 1px var(--ink) }

/* If this slides from under a resting pointer, the surface hears pointerover, and moves the highlight back.
   It's wider than the cell, since the browser rounds when it looks for what's under the pointer. */
.hovered::before { content: ""; position: absolute; inset: -1px; pointer-events: auto }

/* The numbers need room, so a large map scrolls. The pins move up and the culverts down, out of their way. */
.with-heights { --smallest-cell: 40px; max-height: calc(var(--map-height) + 2rem); margin-bottom: 0.25rem }
.with-heights :is(.gap-pin, .outlet-pin) { margin-top: calc(var(--cell) * -0.42); --size: min(var(--cell) * 0.45, 1.5rem) }
.with-heights .culvert-layer { translate: 0 6px }
.heights { fill: var(--ink); font-size: 5px; text-anchor: middle }
.with-heights .map-sheet .arrows { stroke-width: 0.6 }
.with-heights :is(.way-out, .way-out-edge) { opacity: 0.3 }

.map-title { display: flex; align-items: baseline; gap: 0.5rem; padding-top: 0.375rem; border-top: 1px solid var(--border) }
.map-title h2 { margin: 0; font-family: var(--font-heading); font-size: 1.125rem }

/* A second line would move the map. */
.map-title > * { overflow: hidden; text-overflow: ellipsis; white-space: nowrap }

.extent { color: var(--muted-foreground) }
.next-end { flex: none; font-weight: 600 }
.readout { flex: 1; text-align: right; font-variant-numeric: tabular-nums }

.legend {
  --size: 0.875rem;
  display: flex;
  flex-wrap: wrap;
  justify-content: center;
  gap: 0.25rem 0.75rem;
  margin: 0;
  padding: 0;
  color: var(--muted-foreground);
  font-size: 0.75rem;
}

.legend li { display: flex; align-items: center; gap: 0.3rem; margin: 0 }
.ramp { display: flex; border-radius: 2px; overflow: hidden }
.ramp i { width: 4px; height: 0.75rem; background: var(--tint) }

.swatch {
  width: 0.75rem;
  height: 0.75rem;

  &.frontier { border: 1.5px solid #e08600; background: #f7cd7c }
  &.tie { border: 2px solid var(--tie); background: #ffbee1 }
  &.divide { height: 2.5px; background: var(--ink); box-shadow: 0 0 0 1px white }
  &.pipe { width: 1rem; height: 6px; border: 1.5px solid var(--ink); border-radius: 3px; background: var(--pipe) }
  &.dug { border: 1.5px solid #6d28d9; background: #cdb8f5 }
  &.built { border: 1.5px solid #5c3310; background: #a98a63 }
  &.now-dry { background: repeating-linear-gradient(-45deg, var(--shore) 0 1px, #d9deae 1px 4px) }
}
