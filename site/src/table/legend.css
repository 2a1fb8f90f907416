section { container-type: inline-size; padding-bottom: 0.9rem; border-bottom: 1.5px dashed var(--seam) }
h2 { margin: 0; font-size: 1.35rem; letter-spacing: 0 }
.aim { margin: 0.2rem 0 0; color: var(--muted-foreground); font-size: 0.875rem; line-height: 1.4 }

.outline { --tile: min(1.7rem, 100cqw / 9 - 0.3rem); display: flex; justify-content: center; gap: 0.3rem; margin: 0.7rem 0 0.5rem }
.blank { width: var(--tile); border-bottom: 2px solid var(--stitch) }

.riddle { margin: 0; font: italic 1.05rem / 1.3 var(--font-heading); text-align: center; text-wrap: balance; white-space: pre-wrap }
