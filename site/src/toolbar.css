.toolbar { display: flex; align-items: center; gap: 0.25rem; margin-top: 0.9rem }
.cloth { display: flex; flex: 1; flex-wrap: wrap; align-items: center; gap: 0.2rem 0.75rem }
.count { font-size: 0.85rem }

.squares { display: flex; gap: 3px }
.squares > span { width: 0.85rem; height: 0.85rem; border: 1.5px solid var(--stitch); border-radius: 2px }
.squares > .spare { border-style: dotted }
.squares > .used { border-color: transparent; background: var(--primary); print-color-adjust: exact }
.squares > .used.spare { background: var(--stitch) }

/* The quilt is narrow on a phone, and again where the table first comes to stand beside it. */
@media (max-width: 40rem), (60rem < width <= 70rem) {
  .toolbar { flex-wrap: wrap; justify-content: center; gap: 0 0.25rem }
  .cloth { flex-basis: 100%; justify-content: center }
}

@media print { button { display: none } }
