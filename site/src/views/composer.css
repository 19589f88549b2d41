.composer { display: grid; grid-template-columns: minmax(0, 1fr); gap: 0.5rem; max-width: none }

.entry { display: flex; gap: 0.5rem }
.entry > * { min-height: 2.75rem }
.entry input { flex: 1; min-width: 0; background: var(--paper); font: 1.1rem var(--font-heading) }

.preview { font-size: 0.9rem }
.preview:empty { position: absolute }
.preview p { margin: 0 }

.heard {
  display: flex;
  flex-wrap: wrap;
  align-items: center;
  justify-content: space-between;
  gap: 0.3rem 1rem;
  padding: 0.6rem 0.8rem;
  border: 1px dashed var(--tone);
  border-radius: var(--radius);
}

.heard :is(.reason, .unchecked) { flex-basis: 100% }
.heard .unchecked { color: var(--doubt); font-weight: 600; overflow-wrap: anywhere }
