.tile {
  display: grid;
  place-items: center;
  box-sizing: border-box;
  width: var(--tile, 2rem);
  height: calc(var(--tile, 2rem) * 1.12);
  border-radius: 0.25em;
  background: #fffaf0;
  box-shadow: 0 0 0 1px rgb(90 60 30 / 0.3), 0 2px 2px rgb(60 30 0 / 0.2);
  outline: 1px dashed #cdb993;
  outline-offset: -0.18em;
  color: #33261c;
  font: 700 calc(var(--tile, 2rem) * 0.6) / 1 var(--font-heading);
}

.treasured { background: var(--thread); outline-color: rgb(255 255 255 / 0.55); color: #fff; print-color-adjust: exact }
