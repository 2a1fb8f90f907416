h2 { margin: 0 0 0.6rem; font-size: 1.05rem }
h2 small { color: var(--muted-foreground); font: 0.8rem var(--font-sans) }

.newcomers { display: grid; grid-template-columns: repeat(3, minmax(0, 1fr)); gap: 0.45rem }

button {
  display: flex;
  justify-content: start;
  align-items: center;
  gap: 0.4rem;
  overflow: hidden;
  padding: 0 0.35rem 0 0;
  border-radius: 0.35rem;
  background: #fffaf0;
  box-shadow: 0 0 0 1px rgb(90 60 30 / 0.3), 0 2px 2px rgb(60 30 0 / 0.15);
  color: #33261c;
  font: 700 0.88rem var(--font-heading);
  transition: opacity 0.15s, translate 0.15s;
}

button:hover { translate: 0 -2px }
button[aria-pressed="true"] { box-shadow: 0 0 0 3px var(--chosen) }
.barred { opacity: 0.4 }

/* The swatch gives way to a long word. */
svg { flex: 0 1 auto; min-width: 0; width: 2.4rem; height: 2.4rem }
