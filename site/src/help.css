.help { width: min(36rem, 100vw - 1.5rem); max-width: none; background: var(--paper) }
h2 { outline: none; font-size: 1.5rem }

.example { --tile: clamp(1.1rem, 5vw, 1.9rem); display: flex; flex-wrap: wrap; justify-content: center; align-items: center; gap: 0.5em; margin-block: 1.1rem }
.word { display: flex; gap: 3px }

ul { display: grid; gap: 0.6rem; padding-left: 1.1rem }
li { margin: 0 }
