.stamp {
  display: inline-flex;
  align-items: center;
  gap: 0.3rem;
  width: fit-content;
  padding: 0.15rem 0.5rem 0.15rem 0.35rem;
  border: 1.5px solid;
  border-radius: 3px;
  color: var(--tone);
  font-size: 0.72rem;
  font-weight: 700;
  letter-spacing: 0.07em;
  text-transform: uppercase;
  white-space: nowrap;
}

.stamp :global(svg) { width: 0.95rem; height: 0.95rem; stroke-width: 3 }

.cautions { display: grid; gap: 0.3rem; margin: 0; padding: 0; font-size: 0.875rem; list-style: none }
.cautions li { display: flex; gap: 0.5rem; margin: 0 }
.cautions :global(svg) { flex: none; margin-top: 0.15rem; color: var(--doubt) }

.footnote { margin: 0; padding-left: 0.6rem; border-left: 3px solid var(--doubt); font-size: 0.875rem; overflow-wrap: anywhere }

.rows { display: grid; grid-template-columns: minmax(0, 1fr); align-content: start; gap: 0.1rem; margin-top: 0.4rem }
.rows.narrow { max-width: 20rem }
.exhibit { font-size: 0.85rem; font-variant-numeric: tabular-nums }
.exhibit :global(:is(td, th)) { height: 1.8rem; padding-block: 0 }
.exhibit :global(tr:has(.subject)) { --row-background: color-mix(in srgb, var(--subject) 9%, var(--paper)) }

/* A figure that's scrolled out of sight isn't shown, so these tables shrink to fit. */
.exhibit :global(table) { min-width: 0 !important; table-layout: auto !important }
.exhibit :global(:is(col, th, td)) { width: auto !important; min-width: 0 !important }
.exhibit :global(:is(th, th *, td:first-child)) { white-space: normal }

.subject { font-weight: 700 }

@media screen {
  .exhibit { max-height: 24rem }
}
