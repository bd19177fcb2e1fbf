.pane {
  position: relative;
  font-size: 0.75rem;
  cursor: crosshair;
  touch-action: pan-y;
  user-select: none;
}
.pane-linear { height: clamp(6.5rem, 13vh, 10rem) }
.pane-log { height: clamp(13rem, 27vh, 24rem) }

.still { position: relative; font-size: 0.75rem }
.still-linear { height: 3.5rem }
.still-log { height: 7.5rem }

.upright { position: absolute; inset-block: 0; border-left: 1px solid #ffffff0d }
.level { position: absolute; inset-inline: 0; border-top: 1px solid #ffffff17 }
.level span {
  position: absolute;
  right: calc(100% + 0.5rem);
  translate: 0 -50%;
  color: var(--muted-foreground);
  white-space: nowrap;
}
.upright, .level, svg, .mark { pointer-events: none }

.clipped { position: absolute; inset: 0; overflow-x: clip }
svg { position: absolute; inset: 0; width: 100%; height: 100%; overflow: visible }

polyline {
  fill: none;
  stroke: var(--trace);
  stroke-width: 1.25;
  stroke-linejoin: round;
  vector-effect: non-scaling-stroke;
  opacity: 0.75;
}
polyline.chosen { stroke-width: 2.5; opacity: 1 }
polyline.member { stroke: #8b96a5; stroke-width: 1; stroke-dasharray: 4 4; opacity: 0.8 }
polygon { fill: var(--trace); opacity: 0.12 }

.unmeasured {
  position: absolute;
  inset-block: 0;
  display: grid;
  align-items: end;
  min-width: 1px;
  container-type: inline-size;
  border-inline: 1px solid color-mix(in srgb, var(--unmeasured) 45%, transparent);
  background: repeating-linear-gradient(135deg, transparent 0 7px, color-mix(in srgb, var(--unmeasured) 20%, transparent) 7px 8px);
  color: var(--unmeasured);
  font-style: italic;
  text-align: center;
  pointer-events: none;
}
.unmeasured span { margin-bottom: 1.5rem; white-space: nowrap }
@container (width < 5.5rem) {
  .unmeasured span { display: none }
}

.mark {
  position: absolute;
  z-index: 1;
  width: var(--ring-size);
  height: var(--ring-size);
  translate: -50% -50%;
  border: 1.5px solid var(--trace);
  border-radius: 50%;
  background: radial-gradient(circle, var(--trace) 2px, transparent 2.5px);
}
.mark.chosen { z-index: 2; border-width: 2.5px; box-shadow: 0 0 10px var(--trace) }

.callout {
  position: absolute;
  top: calc(50% + 12px);
  left: calc(50% + 14px);
  padding: 0.05rem 0.4rem;
  border-radius: 4px;
  background: var(--trace);
  color: #0a0c10;
  font-weight: 600;
  white-space: nowrap;
}
.callout.leftward { left: auto; right: calc(50% + 14px) }
.callout.upward { top: auto; bottom: calc(50% + 12px) }
.mark.failing { border-style: dotted }
.failing .callout { background: var(--missed) }

.crosshair { position: absolute; inset-block: 0; border-left: 1px solid #ffffff50; pointer-events: none }
.crosshair span {
  position: absolute;
  bottom: 4px;
  left: 4px;
  z-index: 2;
  padding: 0 0.35rem;
  border-radius: 4px;
  background: #2a2f38;
  white-space: nowrap;
}
.crosshair .leftward { left: auto; right: 4px }
