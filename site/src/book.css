.book { width: min(58rem, 100vw - 1.5rem); max-width: none; background: var(--paper) }

header { display: flex; justify-content: space-between; align-items: start; margin: 0 }
h2 { margin: 0; font-size: 1.5rem }
.won { margin: 0; color: var(--muted-foreground) }
h3 { margin: 1rem 0 0.5rem; font-size: 1.1rem }
h3 small { margin-left: 0.4rem; color: var(--muted-foreground); font: 0.85rem var(--font-sans) }

.patterns { display: grid; grid-template-columns: repeat(8, minmax(0, 1fr)); gap: 0.75rem; margin: 0 }

.pattern { position: relative; display: grid; justify-content: stretch; gap: 0; padding: 0; text-align: center }
.pattern:hover .swatch { rotate: -3deg; scale: 1.04 }
.pattern strong { margin-top: 0.35rem; font: 700 0.92rem var(--font-heading) }
.pattern small { color: var(--muted-foreground); font-size: 0.75rem }

.swatch { width: 100%; height: auto; border-radius: 0.3rem; box-shadow: 0 2px 4px rgb(40 20 0 / 0.3); transition: 0.15s }
[aria-current="true"] .swatch { box-shadow: 0 0 0 3px var(--chosen) }
.pinned { position: absolute; top: -0.4rem; right: -0.45rem; width: 2.4rem; height: auto; rotate: 8deg }

@media (max-width: 52rem) {
  .patterns { grid-template-columns: repeat(4, minmax(0, 1fr)); gap: 0.6rem }
  .pattern strong { font-size: 0.78rem }
  h3 small { display: block; margin: 0 }
}

@media (max-width: 24rem) { .patterns { grid-template-columns: repeat(3, minmax(0, 1fr)) } }
