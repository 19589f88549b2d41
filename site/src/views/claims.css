.starters { display: flex; flex-wrap: wrap; align-items: center; gap: 0.35rem; font-size: 0.85rem }
.starters button { border-radius: 1rem; font-weight: 400 }

.empty { margin-top: 1.25rem }

.claims {
  display: grid;
  grid-template-columns: minmax(0, 1fr);
  gap: 1rem;
  margin: 1.25rem 0 0;
  padding: 0;
  outline: 0;
  list-style: none;
}
