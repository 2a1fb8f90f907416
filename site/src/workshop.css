.workshop { width: min(28rem, 100vw - 1.5rem); max-width: none; background: var(--paper) }
h2 { outline: none; font-size: 1.5rem }

form { container-type: inline-size; gap: 0.75rem }
form p { margin: 0 }
.field .fault { margin-top: 0.25rem; font-size: 0.85rem }
footer { flex-wrap: wrap }

.letters { --tile: min(2.1rem, 100cqw / 9 - 3px); display: flex; gap: 3px; margin-top: 0.4rem }
.letters label { position: relative; display: block; border-radius: 0.25rem }
.letters input { position: absolute; inset: 0; width: 100%; height: 100%; margin: 0; opacity: 0; cursor: pointer }
.letters label:has(:focus-visible) { outline: 2px solid var(--chosen); outline-offset: 1px }

.offer { display: grid; justify-items: center; gap: 0.3rem; text-align: center }
