.panel.plot { gap: 0.5rem; padding: 0.75rem 1.5rem 0.75rem 3.75rem; background: #0a0c10 }

header { display: flex; flex-wrap: wrap; align-items: center; justify-content: space-between; gap: 0.25rem 1rem }
.caption { display: flex; flex-wrap: wrap; align-items: baseline; gap: 0 0.6rem }

.spectrum { position: relative; height: 1.4rem; font-size: 0.75rem; user-select: none }
.spectrum svg { display: block; width: 100%; height: 100%; border-radius: 3px }
.spectrum span { position: absolute; top: 50%; line-height: 1.25 }
.unit { right: calc(100% + 0.5rem); translate: 0 -50%; color: var(--muted-foreground) }
.tick { translate: -50% -50%; padding: 0 0.2rem; border-radius: 3px; background: #0a0c10b0 }

.preview { display: grid; gap: 0.5rem; padding: 0.9rem 1.1rem 0.9rem 3.25rem; border-radius: 8px; background: #0a0c10 }
.preview .tick:nth-of-type(odd) { display: none }

@media (max-width: 40rem) {
  .panel.plot { padding-inline: 3.25rem 1.1rem }
  header, .plot > .caption { margin-left: -2.4rem }
  .tick:nth-of-type(odd) { display: none }
}
