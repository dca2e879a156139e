figure { margin: 0; color: var(--muted-foreground); font-size: 0.75rem }
.plot { position: relative; height: 14rem; margin: 2rem 0.75rem 2rem 2.5rem }
.plot > * { position: absolute; white-space: nowrap }

svg { inset: 0; width: 100%; height: 100%; overflow: visible }
polyline { fill: none; stroke-linejoin: round; vector-effect: non-scaling-stroke }
.curve { stroke: var(--primary-text); stroke-width: 2.5 }
.alone { stroke: var(--input); stroke-width: 1.5; stroke-dasharray: 4 4 }
.area { fill: var(--primary-text); opacity: 0.08 }

.level { inset-inline: 0; border-top: 1px solid var(--border) }
.level span { position: absolute; right: calc(100% + 0.5rem); translate: 0 -50% }
.tick { top: calc(100% + 0.375rem); translate: -50% }

.ask { inset-block: -0.375rem 0; border-left: 1.5px solid var(--warning-mark) }

.ask span {
  position: absolute;
  bottom: 100%;
  translate: -75%;
  color: var(--warning);
  font-weight: 600;
}

.silence, .key-silence {
  width: 0.625rem;
  height: 0.625rem;
  border: 2px solid var(--calm);
  border-radius: 50%;
  background: var(--background);
}

.silence { translate: -50% 50% }

figcaption { display: flex; flex-wrap: wrap; gap: 0.25rem 1.25rem; font-size: inherit }
figcaption span { display: flex; align-items: center; gap: 0.375rem }
.key-curve { width: 1rem; border-top: 2.5px solid var(--primary-text) }
.key-alone { width: 1rem; border-top: 1.5px dashed var(--input) }
