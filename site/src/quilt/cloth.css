/* It can't be `display: none`, which would hide its patterns from the other drawings too. */
.fabrics { position: absolute; width: 0; height: 0 }

.piece { stroke: rgb(70 40 20 / 0.2); stroke-width: 0.8 }
.marking { fill: rgb(170 140 90 / 0.07); stroke: #cdbb99; stroke-width: 1; stroke-dasharray: 4 3.5 }
.puff { stroke: rgb(90 60 30 / 0.3); stroke-width: 1 }
