.finale { display: grid; justify-items: center; gap: 0.7rem; container-type: inline-size; text-align: center }
.finale p { margin: 0; text-wrap: balance }
h2 { margin: 0; outline: none; font-size: 1.5rem; letter-spacing: 0 }

.prize { width: 5.5rem; margin-top: 0.5rem; filter: drop-shadow(0 2px 2px rgb(40 20 0 / 0.3)) }
.heir { --tile: calc(100cqw / 9 - 5px); display: flex; gap: 5px; margin-top: 0.5rem }
.riddle { font: italic 1.05rem / 1.3 var(--font-heading) }

.descents {
  --tile: 1.6rem;
  display: grid;
  gap: 0.55rem;
  width: 100%;
  margin: 0.3rem 0;
  padding: 1rem 0;
  border-block: 1.5px dashed var(--seam);
  list-style: none;
}

.descents li { display: grid; grid-template-columns: auto 1fr; align-items: center; gap: 0.7rem; margin: 0 }
.line { font: 0.9rem / 1.3 var(--font-heading); text-align: start }

.buttons { display: flex; flex-wrap: wrap; justify-content: center; gap: 0.5rem; width: 100% }
.buttons .primary { flex: 1 1 auto; white-space: normal }

@media (prefers-reduced-motion: no-preference) {
  .prize { animation: pin 0.7s 0.3s cubic-bezier(0.3, 1.6, 0.5, 1) backwards }
}

@keyframes pin { from { opacity: 0; scale: 0.3; rotate: -40deg } }
@media print { .buttons { display: none } }
