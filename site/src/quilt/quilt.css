.quilt {
  display: block;
  width: 100%;
  border-radius: 1.2%;
  box-shadow: 0 2px 3px rgb(40 20 0 / 0.3), 0 18px 40px -12px rgb(40 20 0 / 0.5);
  user-select: none;
}

.binding { fill: #3a3f5c }
.teeth { fill: #ecd9b2 }
.hem { fill: none; stroke: #ecd9b2; stroke-width: 1.3; stroke-dasharray: 6 5; opacity: 0.7 }
.muslin { fill: #f3e9d3 }
.wash { fill: #f7eedb; opacity: 0.5 }

.thread path, .plain-edge, .plain-thread { fill: none; stroke-linecap: round; pointer-events: none }
.plain-edge { stroke: #fffaf0; stroke-width: 5; opacity: 0.85 }
.plain-thread { stroke: #5d4630; stroke-width: 2 }
.edge { stroke: #fffaf0; stroke-width: 9.5 }
.strand { stroke: var(--thread); stroke-width: 5.5 }
.twist { stroke: #fff; stroke-width: 1.4; stroke-dasharray: 3 7; opacity: 0.6 }
.loose .edge { stroke-width: 7.5 }
.loose .strand { stroke-width: 4 }

.label { fill: #fffaf0; stroke: rgb(70 40 20 / 0.35); filter: drop-shadow(0 1.5px 1.5px rgb(50 25 0 / 0.35)) }
.label-hem { fill: none; stroke: #c6b18a; stroke-dasharray: 3 2.5 }
.treasure { fill: var(--thread) }

text { fill: #33261c; font-family: var(--font-heading); font-weight: 700; text-anchor: middle }
text.treasured { fill: #fff }

.plain-thread.studied { stroke: #1c130c; stroke-width: 3.6 }

.patch { outline: none; cursor: pointer }
.veil { fill: #f3e9d3; opacity: 0; transition: opacity 0.2s }
.frame, .tacking { fill: none; opacity: 0; transition: opacity 0.15s }
.frame { stroke: #33261c; stroke-width: 7 }
.tacking { stroke: #ffe9a8; stroke-width: 2; stroke-dasharray: 8 6 }
.patch:focus-visible .frame { opacity: 0.6 }
.patch[aria-pressed="true"] :is(.frame, .tacking) { opacity: 1 }
.patch[aria-pressed="true"]:focus-visible .tacking { stroke-dasharray: none }
.barred { cursor: not-allowed }
.veil.drawn { opacity: 0.6 }
.barred text:not(.treasured), .barred .treasure { opacity: 0.55 }

@media (hover: hover) {
  .patch:hover:not(.barred, [aria-pressed="true"]) .frame { opacity: 0.3 }
}

/* A new patch is laid down, and then its threads are drawn in. */
@media (prefers-reduced-motion: no-preference) {
  .sewn { transform-origin: 80px 80px; animation: lay 0.5s ease-out backwards }
  .edge, .strand { animation: draw 0.9s ease-in-out }
  .twist, .plain-edge, .plain-thread { animation: appear 1.3s ease-in }
  .loose .edge, .loose .strand { animation: draw 0.4s 0.8s ease-out backwards }
}

@keyframes lay { from { opacity: 0; scale: 0.7; rotate: -12deg } }
@keyframes appear { 0%, 65% { opacity: 0 } }

@keyframes draw {
  from { stroke-dasharray: 1 2; stroke-dashoffset: 1.05 }
  to { stroke-dasharray: 1 2; stroke-dashoffset: 0 }
}
