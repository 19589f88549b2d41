.paper { display: grid; grid-template-columns: minmax(0, 1fr); gap: 2rem; padding: clamp(1rem, 4vw, 3rem) }
.paper p { margin: 0 }

header { display: grid; gap: 0.5rem }
h1 { font-size: 1.6rem }

dl { display: flex; flex-wrap: wrap; gap: 0.75rem 2.5rem; margin: 0.5rem 0 0 }
dd { margin: 0.1rem 0 0; overflow-wrap: anywhere }

.paper .notes { margin-top: 0.5rem; padding-left: 0.75rem; border-left: 3px solid var(--border); white-space: pre-wrap }

section { display: grid; grid-template-columns: minmax(0, 1fr); gap: 1.25rem; padding-top: 1rem; border-top: 2px solid var(--foreground) }
.gaps, .paste-notes { gap: 0.5rem }
.paste-notes { overflow-wrap: anywhere }

.statement, .refused { display: grid; grid-template-columns: minmax(0, 6fr) minmax(0, 5fr); align-items: start; gap: 1rem 2.5rem }
.refused + .refused { padding-top: 1.25rem; border-top: 1px solid var(--border) }

hgroup { display: grid; grid-column: 1 / -1; gap: 0.35rem }
hgroup h2 { font-size: 1.5rem; line-height: 1.15 }
.headline { --chart-height: 15rem; --bar-height: 1.6rem }
.headline h2 { font-size: clamp(1.6rem, 3.2vw, 2.25rem) }

figure, .backing { display: grid; grid-template-columns: minmax(0, 1fr); gap: 0.5rem; margin: 0 }
figcaption { margin: 0; color: var(--foreground); font-size: 1rem }
.source { color: var(--muted-foreground); font-size: 0.8rem }

h3 { font-size: 1.15rem }
.bad h3 { text-decoration: line-through 1.5px color-mix(in srgb, var(--bad) 65%, transparent) }

@media (max-width: 52rem) {
  .statement, .refused { grid-template-columns: minmax(0, 1fr) }
}

@media print {
  .paper { display: block; padding: 0; border: 0; box-shadow: none }
  section { margin-top: 1.5rem }
  .statement, .refused { break-inside: avoid }
}
