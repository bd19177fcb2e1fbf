.band {
  display: grid;
  grid-template-columns: 2.7rem 3fr auto 3fr auto 2fr 1.3rem auto;
  align-items: center;
  gap: 0.25rem;
  padding-left: 0.5rem;
  border-left: 4px solid var(--tint);
}
.band :global(input) { padding-inline: 0.1rem; text-align: center }
.band :global(.arrows) { visibility: hidden }

/* On a small phone, an edge such as 1099.9 fits only if the fields have a line to themselves. */
@media (width < 390px) {
  .band { grid-template-columns: 3fr auto 3fr auto 2fr 1.3rem; row-gap: 0 }
  .band > strong { grid-area: 1 / 1 / auto / 5 }
  .band > button { grid-area: 1 / 5 / auto / -1; justify-self: end }
}

.buttons { display: flex; gap: 0.4rem }
.buttons > :last-child { margin-left: auto }
