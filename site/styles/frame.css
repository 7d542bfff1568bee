/* A scroll bar that came and went with the panels would move the map. */
html { overflow-y: scroll }

.page { max-width: 110rem; margin-inline: auto; padding: 1rem 1.5rem 2rem }

.masthead { display: flex; flex-wrap: wrap; align-items: center; gap: 0.75rem; margin-bottom: 1rem }
.masthead hgroup { flex: 1 1 16rem }
.masthead h1 { font-size: 1.75rem; line-height: 1.1 }
.masthead p { margin: 0; color: var(--muted-foreground) }

.choice { display: grid; padding-block: 0.25rem; text-align: start }
[role=menu] .next-to-go { max-width: 18rem; margin: 0; padding: 0.375rem 0.5rem; white-space: normal }

/* This lies over the page's bottom margin, so that it's always in sight and moves nothing. */
.notice .next-to-go {
  position: fixed;
  inset: auto 0 0;
  z-index: 5;
  margin: 0;
  padding: 0.3rem 1rem;
  border-top: 1px solid var(--warning-mark);
  background: var(--warning-soft);
  font-weight: 600;
  text-align: center;
  overflow-wrap: anywhere;
}

.page:has(.notice .next-to-go) .toasts { --toasts-inset: auto 1rem 4.5rem auto }

/* The menu's own check mark shows nothing while it's off, so this item has a switch instead. */
[role=menuitemcheckbox]::after { content: none }
.menu-switch { display: flex; width: 1.75rem; padding: 2px; border-radius: 1rem; background: var(--muted-foreground) }
.menu-switch::before { content: ""; width: 0.75rem; height: 0.75rem; border-radius: 50%; background: var(--card) }
[aria-checked=true] .menu-switch { justify-content: end; background: var(--primary) }

main { display: grid; grid-template-columns: minmax(0, 1fr) clamp(26rem, 30vw, 30rem); gap: 1.25rem; align-items: start }
.dock { display: contents }

.board, .panel {
  min-width: 0;
  padding: 0.875rem 1rem;
  border: 1px solid var(--border);
  border-radius: 0.75rem;
  background: var(--card);
}

.toolbar { display: flex; flex-wrap: wrap; align-items: center; gap: 0.375rem; margin-bottom: 0.375rem }
.toolbar select { width: auto }
.toolbar .segmented button { padding-inline: 0.5rem }
.switches { display: flex; gap: 0.75rem; margin-left: auto; white-space: nowrap }
button.ghost:disabled { background: none }

/* The map stays in view beside a long column of panels, if the window is tall enough for it. */
@media (width >= 68rem) and (height >= 48rem) {
  .dock { display: block; position: sticky; top: 0.75rem }

  /* Scrolling to keep a panel still would move the map. */
  .panels { overflow-anchor: none }
}

/* Where the board is narrow, five tools only fit their line without their icons. */
@media (width < 40rem), (68rem <= width < 84rem) {
  .toolbar .segmented svg { display: none }
}

@media (width < 68rem) {
  main { grid-template-columns: minmax(0, 1fr); gap: 0.75rem; align-content: start }
}

@media (width < 40rem) {
  .page { padding: 0.75rem 0.5rem 3.5rem }
  .board, .panel { padding: 0.625rem }
}
