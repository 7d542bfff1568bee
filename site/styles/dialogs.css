dialog h2 { font-family: var(--font-heading); font-size: 1.4rem }

dialog.paste { width: min(40rem, 100vw - 1rem); max-width: none }
.paste textarea { field-sizing: fixed; height: 10rem; font-family: ui-monospace, monospace; white-space: pre }
.paste .details { display: grid; grid-template-columns: repeat(auto-fit, minmax(8rem, 1fr)); gap: 0.75rem }

.reading { display: flex; align-items: center; gap: 0.75rem; min-height: 3.5rem }
.reading svg { flex: none; height: 3.5rem; max-width: 8rem; border-radius: 3px }
.reading p { margin: 0 }

dialog.help { width: min(34rem, 100vw - 1rem); max-width: none }
.help dl.shortcuts { display: block; columns: 13rem; column-gap: 2rem }
.help dl.shortcuts > * { break-inside: avoid }
