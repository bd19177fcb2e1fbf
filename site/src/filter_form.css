form {
  display: grid;
  gap: 0.75rem;
  grid-template-columns: minmax(0, 1fr);
  max-width: none;
  padding-top: 0.75rem;
  border-top: 1px solid var(--border);
}
.file { font-weight: 600 }
.file, [role="alert"] { overflow-wrap: anywhere }

/* An empty alert has to stay in the page, or a screen reader may miss its first message. */
[role="alert"]:empty { position: absolute }

.inputs { display: grid; grid-template-columns: repeat(2, minmax(0, 1fr)); align-items: end; gap: 0.5rem 0.75rem }
.inputs input, .inputs select { width: 100%; min-width: 0 }
.whole { grid-column: 1 / -1 }

footer { display: flex; justify-content: end; gap: 0.4rem; margin: 0 }
