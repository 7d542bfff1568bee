.panels { display: grid; gap: 0.75rem }

.panel > header { display: flex; flex-wrap: wrap; align-items: baseline; justify-content: space-between; gap: 0 0.75rem; margin-bottom: 0.5rem }
.panel > header p { margin: 0; color: var(--muted-foreground) }
.panel h2 { margin: 0; font-family: var(--font-heading); font-size: 1.25rem }

.panel .figures {  max-height: 17rem; border: 0; font-variant-numeric: tabular-nums }
.figures :is(th, td) { height: 2rem; padding: 0 0.375rem }
.figures + * { margin-top: 0.5rem }
.figures th { background: var(--card) }
.figures tr:not(:hover) { --row-background: var(--card) }
.figures :is(th, td):first-child { text-align: start }

.puddles { display: flex; flex-wrap: wrap; align-items: center; gap: 0.25rem 0.5rem; margin-bottom: 0.25rem }
.puddles select { width: auto }
.panel .puddles p { margin-left: auto }

.named { display: inline-flex; align-items: center; gap: 0.5rem; vertical-align: middle }
.unreached { opacity: 0.4 }

.shares { display: flex; height: 0.5rem; margin-bottom: 0.25rem; border-radius: 1rem; overflow: hidden }
.shares span { background: var(--hue) }

.inspector, .introduction, .comparison { display: grid; grid-template-columns: minmax(0, 1fr); gap: 0.625rem }
.panel p { margin: 0 }
.inspector > header { align-items: center; margin: -0.375rem -0.5rem -0.375rem 0 }

.route { margin-top: 0.375rem }

.facts { display: flex; flex-wrap: wrap; justify-content: space-between; gap: 0.25rem 1rem; margin: 0 }
.facts dt { color: var(--muted-foreground); font-size: 0.75rem }
.facts dd { margin: 0; font-size: 1.25rem; font-weight: 600; line-height: 1.2 }

.ground-editor { display: flex; flex-flow: row wrap; align-items: center; gap: 0.375rem }
.ground-editor input { width: 5rem }
.ground-editor .dig { margin-left: auto }
.inspector .dig { background: #c2410c; color: white }
.inspector .dig:hover { background: #9a3412 }

.ties { display: grid; justify-items: start; gap: 0.5rem; padding-left: 0.75rem; border-left: 3px solid var(--tie) }

.comparison { border-color: #8b5cf6 }
.comparison > header { margin: 0 }

/* A name wraps, and never widens its column. The figures wrap too, before their unit, if they must. */
.pond-changes .figures td { padding-block: 0.25rem; white-space: normal }
.pond-changes td:first-child > span { display: block; min-width: 4.25rem; contain: inline-size }

@media (width >= 40rem) {
  .pond-changes td:first-child { width: 36% }
}

.verdict { display: flex; flex-wrap: wrap; align-items: baseline; justify-content: space-between; column-gap: 0.75rem }
.verdict strong { font-size: 1.25rem }
