.band {
  display: grid;
  grid-template-columns: 2.7rem 1fr auto 1fr auto 1fr 1.3rem auto;
  align-items: center;
  gap: 0.25rem;
  padding-left: 0.5rem;
  border-left: 4px solid var(--tint);
}
.band input { width: 100%; min-width: 0; padding-inline: 0.1rem; text-align: center; appearance: textfield }
.band input::-webkit-inner-spin-button { display: none }

.buttons { display: flex; gap: 0.4rem }
.buttons > :last-child { margin-left: auto }
