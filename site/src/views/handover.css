.handover {
  display: grid;
  grid-template-columns: minmax(0, 1fr);
  gap: 1rem;
  max-width: 72rem;
  margin: 0 auto;
  padding: 1.25rem clamp(0.5rem, 3vw, 2rem) 4rem;
}

.tools { display: flex; flex-wrap: wrap; align-items: center; gap: 0.5rem }
.tools p { flex: 1 1 16rem; margin: 0 }
.lacking { color: var(--doubt); font-weight: 600 }

@media print {
  .handover { display: block; padding: 0 }
  .tools { display: none }
}
