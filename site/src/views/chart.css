.chart {
  display: grid;
  grid-template-columns: repeat(auto-fit, minmax(min(15rem, 100%), 1fr));
  align-content: start;
  gap: 1rem 2rem;
  font-size: 0.8rem;
  font-variant-numeric: tabular-nums;
  break-inside: avoid;
  print-color-adjust: exact;
}

.line { display: grid; grid-column: 1 / -1; gap: 1.6rem; padding: 1.5rem 1.5rem 0 0 }
.line:not(:has(.key)) { padding-bottom: 1.5rem }
.plot { position: relative; height: var(--chart-height, 10rem) }
.plot > * { position: absolute }

svg { inset: 0; width: 100%; height: 100%; overflow: visible }

polyline {
  fill: none;
  stroke: var(--subject);
  stroke-width: 3;
  stroke-linecap: round;
  stroke-linejoin: round;
  vector-effect: non-scaling-stroke;
}

.tick, .guide { left: 0; right: 0; border-top: 1px solid var(--border) }
.tick span { position: absolute; right: calc(100% + 1ch); translate: 0 -55% }
.period { top: calc(100% + 0.35rem); translate: -50%; white-space: nowrap }
.tick, .period, .key { color: var(--muted-foreground) }

.guide, .key::before { border-top: 1.5px dashed var(--muted-foreground) }
.key { display: flex; align-items: center; justify-content: end; gap: 0.4rem }
.key::before { content: ""; width: 1.5rem }

.gap {
  top: 0;
  bottom: 0;
  display: grid;
  place-items: center;
  background: repeating-linear-gradient(-45deg, transparent 0 5px, color-mix(in srgb, var(--doubt) 20%, transparent) 5px 7px);
  color: var(--doubt);
}

.gap:empty { min-width: 3px; background: color-mix(in srgb, var(--doubt) 40%, transparent) }
.gap span { position: absolute; padding: 0.3rem 0; background: var(--paper); font-weight: 600; writing-mode: vertical-rl }

.callout {
  width: 0.7rem;
  height: 0.7rem;
  translate: -50% -50%;
  border-radius: 50%;
  outline: 2px solid var(--paper);
  background: currentColor;
  color: var(--subject);
}

.callout span {
  position: absolute;
  bottom: 100%;
  left: 50%;
  translate: -50% -0.1rem;
  font-size: 0.9rem;
  font-weight: 700;
  white-space: nowrap;
  -webkit-text-stroke: 4px var(--paper);
  paint-order: stroke;
}

.callout.below span { bottom: auto; top: 100%; translate: -50% 0.1rem }

.panel {
  display: grid;
  grid-template-columns: fit-content(40%) minmax(2rem, 1fr) auto;
  align-content: start;
  gap: 0.35rem 0.6rem;
}

.title, .more { grid-column: 1 / -1; margin: 0 }
.title { font-weight: 700 }

.bar { display: grid; grid-column: 1 / -1; grid-template-columns: subgrid; align-items: center }
.track div { height: var(--bar-height, 1.15rem); background: color-mix(in srgb, var(--foreground) 22%, var(--paper)) }
.value { text-align: right }

.subject { color: var(--subject) }
.against { color: var(--bad) }
.bar:is(.subject, .against) { font-weight: 700 }
.bar:is(.subject, .against) .track div { background: currentColor }
