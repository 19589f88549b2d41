.workbench {
  display: grid;
  grid-template-columns: minmax(0, 5fr) minmax(0, 6fr);
  align-items: start;
  gap: 2rem clamp(1.5rem, 3vw, 3rem);
  max-width: 90rem;
  margin: 0 auto;
  padding: 1.25rem clamp(1rem, 3vw, 2rem) 4rem;
}

.facts { display: grid; grid-template-columns: minmax(0, 1fr); gap: 1.75rem }

section > header {
  display: flex;
  flex-wrap: wrap;
  align-items: center;
  gap: 0.25rem;
  min-height: 2.25rem;
  margin-bottom: 0.6rem;
}

h2[data-step] { display: flex; align-items: center; gap: 0.55rem; margin-right: auto; font-size: 1.3rem }

h2[data-step]::before {
  content: attr(data-step) / "";
  display: grid;
  place-items: center;
  width: 1.5rem;
  height: 1.5rem;
  border-radius: 50%;
  background: var(--foreground);
  color: var(--background);
  font: 700 0.8rem var(--font-sans);
}

/* The numbers stay beside whichever claim is being read. */
@media (min-width: 60.01rem) {
  .facts {
    position: sticky;
    top: 0.75rem;
    max-height: calc(100vh - 1.5rem);
    margin-inline: -0.5rem;
    padding: 0 0.5rem 0.5rem;
    overflow-y: auto;
    scrollbar-width: thin;
  }
}

@media (max-width: 60rem) {
  .workbench { grid-template-columns: minmax(0, 1fr) }
}
