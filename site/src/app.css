.room { max-width: 90rem; margin-inline: auto; padding: 0 clamp(0.6rem, 2.5vw, 2.5rem) 3rem }

header { display: flex; align-items: center; gap: 0.25rem; padding-block: 0.9rem }
h1 { flex: 1; margin: 0; font-size: clamp(1.2rem, 2.4vw, 1.9rem); letter-spacing: 0 }

main { display: grid; grid-template-columns: minmax(0, 1fr) 25rem; gap: clamp(1rem, 2.5vw, 2.25rem); align-items: start }

.table {
  display: grid;
  gap: 1rem;
  position: sticky;
  top: 1rem;
  padding: 1.25rem 1.4rem;
  border-radius: 0.75rem;
  background: var(--paper);
  box-shadow: 0 1px 2px rgb(40 20 0 / 0.2), 0 10px 28px -12px rgb(40 20 0 / 0.35);
  outline: 1.5px dashed var(--seam);
  outline-offset: -7px;
}

@media (max-width: 60rem) {
  main { grid-template-columns: minmax(0, 1fr) }
  .table { position: static; width: min(100%, 28rem); margin-inline: auto; padding-inline: 1.1rem }
}

@media print {
  main { grid-template-columns: minmax(0, 1fr) }
  .table { position: static; width: 28rem; margin-inline: auto; box-shadow: none; break-inside: avoid }
}
