.panels { display: grid; gap: 0.75rem }

.panel > header { display: flex; flex-wrap: wrap; align-items: baseline; justify-content: space-between; gap: 0 0.75rem; margin-bottom: 0.5rem }
.panel > header p { margin: 0; color: var(--muted-foreground) }
.panel h2 { font-size: 1.2rem }

.panel .figures { max-height: 17rem; border: 0; font-variant-numeric: tabular-nums }
.figures :is(th, td) { height: 2rem; padding: 0 0.375rem }
.figures :is(th, td):first-child { text-align: start }

.named { display: inline-flex; align-items: center; gap: 0.5rem; vertical-align: middle }
.unreached { opacity: 0.4 }

.shares { display: flex; height: 0.5rem; margin-bottom: 0.25rem; border-radius: 1rem; overflow: hidden }
.shares span { background: var(--hue) }
