.refusal {
  position: fixed;
  inset: auto 1rem 1rem;
  z-index: 10;
  display: flex;
  align-items: center;
  gap: 0.75rem;
  width: fit-content;
  max-width: min(40rem, 100% - 2rem);
  margin-inline: auto;
  border-radius: 12px;
  background: var(--foreground);
  color: var(--background);
}

/* An empty alert has to stay in the page, or a screen reader may miss its first message. */
.refusal:has(button) { padding: 0.75rem 1rem }
.refusal p { margin: 0; max-height: 30vh; overflow-y: auto; overflow-wrap: anywhere }
.refusal button { flex: none; color: inherit; text-decoration: underline }
