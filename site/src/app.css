.page {
  display: grid;
  gap: 0.75rem;
  grid-template-columns: minmax(0, 1fr);
  max-width: 100rem;
  margin: 0 auto;
  padding: 1rem clamp(0.5rem, 2vw, 1.5rem);
}

header { display: flex; flex-wrap: wrap; align-items: baseline; gap: 0.25rem 1rem }
header p { margin: 0 }
h1 { margin: 0; font-size: 1.6rem; letter-spacing: -0.02em }
.this { color: #ff7a70; text-shadow: 0 0 1.2rem #ff3b3080 }
.that { color: #72e06a }

.intro { display: flex; flex-wrap: wrap; align-items: center; gap: 0.4rem 1rem }
.stories { display: grid; flex: 1 1 24rem; align-items: center; font-size: 0.85rem; line-height: 1.3 }
.stories p { grid-area: 1 / 1; margin: 0; visibility: hidden }
.stories .told { visibility: visible }

.examples { display: flex; align-items: center; gap: 0.4rem; overflow-x: auto; padding: 3px }
.examples button { flex: none; border-radius: 1rem }
.examples button[aria-pressed="true"] { border-color: var(--primary); color: var(--primary-text) }

.tools { display: flex; align-self: center; gap: 0.25rem; margin-left: auto }

main { display: grid; gap: 0.75rem; grid-template-columns: 24rem minmax(0, 1fr) }
.controls, .stage {
  display: grid;
  gap: 0.75rem;
  grid-template-columns: minmax(0, 1fr);
  align-content: start;
}

@media (width > 1040px) {
  .stage > :global(.echo) { display: none }
}

/* In one column, the plot and the headline's echo come first, and the datasheet last. */
@media (max-width: 1040px) {
  main { grid-template-columns: minmax(0, 1fr) }
  .controls, .stage { display: contents }
  .stage > :global(.plot), .stage > :global(.echo) { order: -1 }
  .controls > :global(.datasheet) { order: 1 }
  header p { order: 1; width: 100% }

  /* If the results shrank in a drag or a slide, a shorter page would scroll under the finger. */
  .page.previewing { padding-bottom: 100vh }
}
