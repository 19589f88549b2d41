.numbers {
  max-height: min(29rem, 62vh);
  margin: 0;
  padding: 0;
  border: 1px solid var(--border);
  border-radius: var(--radius);
  background: var(--paper);
}

.numbers :global(:is(td, th)) { padding-inline: 0.6rem }
.numbers :global(td) { height: 2.1rem; padding-block: 0; font-variant-numeric: tabular-nums }
.numbers :global(td:has(input)) { padding: 0 }

.figure {
  width: 100%;
  padding-inline: 0.6rem;
  height: 2.1rem;
  min-height: 0;
  border: 0;
  border-radius: 0;
  outline-offset: -2px;
  background: none;
  box-shadow: none;
  text-align: right;
}

.figure:hover { background-color: color-mix(in srgb, var(--foreground) 5%, transparent) }
.figure::placeholder { font-style: italic }

.missing {
  background-image: repeating-linear-gradient(-45deg, transparent 0 5px, color-mix(in srgb, var(--doubt) 16%, transparent) 5px 7px);
}

.missing, .missing::placeholder { color: var(--doubt); font-style: italic }

.used { background-color: color-mix(in srgb, var(--subject) 13%, transparent); font-weight: 600 }
.against { background-color: color-mix(in srgb, var(--bad) 13%, transparent); color: var(--bad) }

.legend { display: flex; flex-wrap: wrap; gap: 0.2rem 1rem; margin: 0.5rem 0 0; color: var(--muted-foreground); font-size: 0.8rem }
.legend span { display: flex; align-items: center; gap: 0.35rem }
.legend .end { margin-left: auto }
.legend i { width: 0.8rem; height: 0.8rem; border: 1px solid; border-radius: 2px }
.legend .used { color: var(--subject) }

.paste-note { margin: 0.35rem 0 0; color: var(--doubt); font-size: 0.875rem; overflow-wrap: anywhere }
