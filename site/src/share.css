.share { width: min(32rem, 100vw - 1.5rem); max-width: none; background: var(--paper) }
textarea { max-height: 40dvh; word-break: break-all }

@media print { button { display: none } }
