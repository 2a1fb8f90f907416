.heading { display: flex; flex-wrap: wrap; align-items: center; gap: 0.25rem 0.75rem; margin: 1rem 0 0.6rem }
h3 { margin: 0; outline: none; font-size: 1.1rem }
p { margin: 0; font-size: 0.85rem }

.shelf { display: grid; grid-template-columns: repeat(auto-fill, minmax(min(17rem, 100%), 1fr)); gap: 0.75rem; margin: 0; padding: 0; list-style: none }
li { display: flex; align-items: start; margin: 0 }

.own { display: flex; flex: 1; justify-content: start; align-items: start; gap: 0.7rem; min-width: 0; padding: 0; text-align: start; white-space: normal }
.own:hover .swatch { rotate: -3deg; scale: 1.04 }

.sample { position: relative; flex: none; width: 3.6rem }
.swatch { display: block; width: 100%; height: auto; border-radius: 0.3rem; box-shadow: 0 2px 4px rgb(40 20 0 / 0.3); transition: 0.15s }
[aria-current="true"] .swatch { box-shadow: 0 0 0 3px var(--chosen) }
.pinned { position: absolute; top: -0.4rem; right: -0.45rem; width: 1.7rem; height: auto; rotate: 8deg }

.about { display: grid; min-width: 0; overflow-wrap: anywhere; line-height: 1.35 }
strong { font: 700 0.92rem var(--font-heading) }
small { color: var(--muted-foreground); font-size: 0.75rem }
.names { word-spacing: 0.2em }
.clue-line { font-style: italic }
mark { padding: 0 0.12em; border-radius: 0.2em; background: var(--thread); color: #fff; font-weight: 700; print-color-adjust: exact }
