.ideas {
  display: grid;
  justify-items: center;
  margin: 0.7rem 0 0;
  color: var(--muted-foreground);
  font-size: 0.85rem;
  text-align: center;
}

.clue { color: var(--foreground); font-weight: 500 }

h3 { margin: 0.9rem 0 0.4rem; font-size: 0.95rem }
.words { display: flex; flex-wrap: wrap; gap: 0.3rem; max-height: 28dvh; overflow-y: auto; padding: 3px }
.words button { font-family: var(--font-heading); font-weight: 700 }
