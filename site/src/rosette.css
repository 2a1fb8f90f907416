.blue { --silk: #2f62bd }
.red { --silk: #c63a31 }
.white { --silk: #f4efe4 }

.tail, .pleat { fill: var(--silk); stroke: rgb(30 15 0 / 0.35); stroke-width: 0.7 }
.tail { filter: brightness(0.88) }
.button { fill: #fff6dc; stroke: #c99a2e; stroke-width: 2 }
.star { fill: #c99a2e }
