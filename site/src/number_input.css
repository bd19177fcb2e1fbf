.number-input { position: relative; display: grid; min-width: 0 }
:global(label) > .number-input { grid-column: 1 / -1 }
input { width: 100%; min-width: 0 }
input[aria-invalid="true"] { border-color: var(--missed); outline-color: var(--missed) }

/* These do for a mouse what the arrow keys do. */
.arrows { position: absolute; inset: 0.4rem 0.7rem 0.4rem auto; display: none; width: 1rem; user-select: none }
.arrows > * { display: grid; place-items: center; color: var(--muted-foreground); cursor: default }
.arrows > :hover { color: var(--foreground) }
.arrows > ::before { content: ""; width: 8px; height: 5px; background: currentColor; clip-path: polygon(50% 0, 100% 100%, 0 100%) }
.down { scale: 1 -1 }

@media (hover: hover) {
  .number-input:is(:hover, :focus-within) .arrows { display: grid }
}
