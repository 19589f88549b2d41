.claim {
  display: grid;
  grid-template-columns: minmax(0, 1fr);
  gap: 0.6rem;
  margin: 0;
  padding: 0.65rem 1.25rem 1.1rem;
  border-top: 3px solid var(--tone);
  scroll-margin: 1rem;
}

.claim.open { box-shadow: 0 6px 20px -8px #0004 }

.top { display: flex; flex-wrap: wrap; align-items: center; gap: 0.5rem }
.end { margin-left: auto }

h3 { margin-top: -0.3rem; font-size: 1.3rem; line-height: 1.2; overflow-wrap: anywhere }
.bad h3 { text-decoration: line-through 1.5px color-mix(in srgb, var(--bad) 65%, transparent) }

.reason, .withdrawn { margin: 0 }

.withdrawn {
  padding: 0.5rem 0.75rem;
  border-radius: var(--radius);
  background: color-mix(in srgb, var(--doubt) 14%, var(--paper));
  font-size: 0.9rem;
}

.suggestions { display: grid; justify-items: start; gap: 0.35rem; margin-top: 0.4rem }

.suggestions button {
  display: flex;
  align-items: center;
  gap: 0.5rem;
  padding: 0.3rem 0.65rem;
  border-radius: var(--radius);
  background: color-mix(in srgb, var(--good) 9%, var(--paper));
  color: var(--good);
  font-weight: 600;
  text-align: left;
}

.suggestions button:hover { background: color-mix(in srgb, var(--good) 18%, var(--paper)) }
.suggestions :global(svg) { flex: none }

.approve {
  justify-self: start;
  padding: 0.4rem 0.75rem;
  border: 1px solid var(--good);
  border-radius: var(--radius);
  color: var(--good);
  font-weight: 600;
  cursor: pointer;
}

.approve:has(:checked) { background: color-mix(in srgb, var(--good) 13%, var(--paper)) }
