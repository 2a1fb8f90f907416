.ideas {
  display: grid;
  justify-items: center;
  margin: 0.7rem 0 0;
  color: var(--muted-foreground);
  font-size: 0.85rem;
  text-align: center;
}

.clue { color: var(--foreground); font-weight: 500 }

.ideas-list { width: min(40rem, 100vw - 1.5rem); max-width: none; background: var(--paper) }
header { display: flex; justify-content: space-between; align-items: center; margin: 0 }
h2 { margin: 0; font-size: 1.25rem }
h3 { margin: 0.9rem 0 0.4rem; font-size: 0.95rem }
.words { display: flex; flex-wrap: wrap; gap: 0.3rem }
.words button { font-family: var(--font-heading); font-weight: 700 }
