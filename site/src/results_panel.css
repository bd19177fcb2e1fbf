.lines { display: grid; line-height: 1.3 }
.lines small { color: var(--muted-foreground); font-size: 0.75rem; font-weight: normal }

/* In a narrow column, this line breaks before its figure. */
.lines .also { color: var(--missed); white-space: normal }
.also span { white-space: nowrap }

header, footer {
  display: flex;
  flex-wrap: wrap;
  align-items: center;
  justify-content: space-between;
  gap: 0.25rem 1rem;
}
.panel.results { gap: 0.5rem; padding-top: 0.6rem }
.shelf { display: grid; gap: 0.5rem; grid-template-columns: minmax(0, 1fr); margin: 0; padding: 0 }

.name, .name:hover { display: flex; align-items: center; gap: 0.6rem; background: none; text-align: start }
.typed { overflow-wrap: anywhere }
.swatch { flex: none; width: 1.25rem; height: 3px; margin-left: 0.5rem; border-radius: 2px; background: var(--trace) }
.name[aria-pressed="true"] { color: var(--trace) }
.name[aria-pressed="true"] .swatch { height: 6px; box-shadow: 0 0 8px var(--trace) }

.results :global(tr) { --row-background: var(--card) }
.results :global(th) { background: var(--card) }
.results :global(tbody tr) { cursor: pointer }
.results :global(tr:has([aria-pressed="true"])) { --row-background: #22262e }

/* A narrow table drops its Thickness column, which the datasheet repeats. */
@media (40rem < width < 52rem), (1040px < width < 1240px) {
  .results :global(tr > :nth-child(5)) { display: none }
}

@media (max-width: 40rem) {
  .results :global(tbody tr) { padding-inline: 0.5rem }
  .swatch { margin-left: 0 }
}
