.fields {
  display: grid;
  grid-template-columns: repeat(2, minmax(0, 1fr));
  align-items: start;
  gap: 0.75rem 1rem;
}

.full { grid-column: 1 / -1 }

.fields :global(:is(input, select, textarea)) { width: 100%; background-color: var(--paper) }

.latest { display: grid; justify-items: start; gap: 0.1rem; margin-top: 0.75rem }
