.gate {
  position: absolute;
  inset-block: 0;
  min-width: 2px;
  background: color-mix(in srgb, var(--tint) 11%, transparent);
}
.zone { position: absolute; inset-inline: 0; --fill: color-mix(in srgb, var(--tint) 60%, transparent) }
.pass .zone {
  inset-block: var(--limit) 0;
  border-top: 2px solid var(--tint);
  background: linear-gradient(var(--fill), transparent 130%);
}
.block .zone {
  top: 0;
  height: var(--limit);
  border-bottom: 2px solid var(--tint);
  background: linear-gradient(transparent -60%, var(--fill));
}
.demand {
  position: absolute;
  top: 45%;
  z-index: 1;
  translate: var(--lean) -50%;
  padding: 0 0.3rem;
  border-radius: 4px;
  background: #0a0c10c0;
  font-weight: 600;
  white-space: nowrap;
}

/* The edges' grips lie outside the band, so that even a narrow one has all four. */
.grip { position: absolute; border-radius: 3px }
.grip, .demand { touch-action: none; cursor: grab }
.grip:hover { background: #ffffff30 }
.grip-whole { inset: 0 }
.grip-whole:hover { background: #ffffff12 }
.grip-from_edge, .grip-to_edge { inset-block: 0; width: 9px; cursor: ew-resize }
.grip-from_edge { left: -8px }
.grip-to_edge { right: -8px }
.grip-level { z-index: 2; inset-inline: -8px; height: 14px; cursor: ns-resize }
.pass .grip-level { top: -8px }
.block .grip-level { bottom: -8px }

/* A band's faint column mustn't take the presses that are meant for a band beneath it. */
.gate { pointer-events: none }
.zone { pointer-events: auto }
