.bench { container-type: inline-size; scroll-margin: 1rem }

/* A row has room for nine letters, and the threads between the rows are drawn to the same pitch. */
.bench > * { --pitch: calc(100cqw / 9); --tile: calc(var(--pitch) - 5px); min-height: 20.5rem }

.letters { display: flex; justify-content: center; align-items: center }
.letters > :global(*) { display: grid; place-items: center; flex: none; margin-inline: 2.5px }

.choosing { display: flex; flex-direction: column; justify-content: center; align-items: center; gap: 0.9rem }
.choosing p { max-width: 18rem; margin: 0; color: var(--muted-foreground); text-align: center }

.vacancy {
  display: grid;
  place-items: center;
  width: 14rem;
  height: calc(var(--tile) * 1.12);
  border: 1.5px dashed var(--stitch);
  border-radius: 0.4rem;
  color: var(--muted-foreground);
  font: italic 1.05rem var(--font-heading);
}

h3 { margin: 0 0 0.6rem; font-size: 1.05rem; text-align: center }

form { display: flex; flex-direction: column; gap: 0; margin: 0; max-width: none }

.parent button { padding: 0; border-radius: 0.3rem; transition: opacity 0.15s, translate 0.15s }
.parent button[aria-pressed="true"] { opacity: 0.55 }
.parent button:hover { translate: 0 -2px }

.band { display: block; width: 100%; overflow: visible }
.band path { fill: none; stroke: var(--stitch); stroke-width: 1.8; stroke-dasharray: 4 3; stroke-linecap: round }
.band .precious { stroke: var(--thread); stroke-width: 4.5; stroke-dasharray: none }

.child { position: relative; margin-inline: -0.5rem; padding-block: 0.3rem; border-radius: 0.5rem; background: var(--well) }
.child:focus-within { box-shadow: 0 0 0 2px var(--ring) }
.child .letters { height: calc(var(--tile) * 1.12) }
.prompt { color: var(--muted-foreground); font: italic 1.05rem var(--font-heading) }
.stray { opacity: 0.5; rotate: -7deg }

.child input, .child input:focus {
  position: absolute;
  inset: 0;
  width: 100%;
  height: 100%;
  padding: 0;
  border: 0;
  outline: 0;
  background: none;
  box-shadow: none;
  color: transparent;
  caret-color: var(--primary-text);
  font: 1.5rem monospace;
  letter-spacing: calc(var(--pitch) - 1ch);
  text-align: center;
}

.child input::selection { background: rgb(60 100 200 / 0.25); color: transparent }
.child:has(.prompt) input { caret-color: transparent }

.verdict { display: grid; place-items: center; min-height: 3em; margin: 0.5rem 0; font-weight: 500; text-align: center }

.buttons { display: flex; flex-wrap: wrap; gap: 0.5rem }
.buttons .primary { flex: 1 1 auto }

/* Beside the quilt, the bench keeps its height so that nothing jumps. Below it, room is scarcer. */
@media (max-width: 60rem) {
  .bench > * { min-height: 0 }
  .choosing { gap: 0.5rem }

  /* This puts "Pick a child to respell" just under the button that was pressed. */
  .bench:has(.picking) { order: -1 }
  .vacancy + .vacancy, .vacancy:has(+ .vacancy) { display: none }
}
