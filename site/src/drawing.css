.drawing { display: block; width: 100%; max-height: var(--drawing-height, none); margin: auto; user-select: none }
.seen-inside { --metal: var(--copper); --rim: var(--copper-rim) }
.seen-outside { --metal: var(--steel); --rim: var(--steel-rim) }

/* Each shape is a path through the centers of stays, swollen by a wide, round stroke. */
path { stroke-linecap: round; stroke-linejoin: round }
.rim { fill: none; stroke: var(--rim); stroke-width: 64 }
.metal { fill: var(--metal); stroke: var(--metal); stroke-width: 59 }
.hole-rim { fill: none; stroke: var(--rim); stroke-width: 34 }
.hole { fill: var(--backdrop); stroke: var(--backdrop); stroke-width: 29 }
.halo-edge { fill: none; stroke: var(--cluster-edge); stroke-width: 39 }
.halo { fill: none; stroke: var(--cluster); stroke-width: 36 }

/* A crowded sheet's bad stays are larger (glyphs.css), and would hide the usual halo. */
:global(.crowded) .halo-edge { stroke-width: 53 }
:global(.crowded) .halo { stroke-width: 47 }

text { fill: var(--muted-foreground); text-anchor: middle; dominant-baseline: central }
.edge { font-weight: 700; letter-spacing: 0.16em; text-transform: uppercase }

.reach { fill: transparent }
.stay { cursor: var(--stay-cursor, default) }

.cluster-number { pointer-events: none }
.cluster-number rect { fill: var(--cluster-edge) }
.cluster-number text { fill: var(--backdrop); font-weight: 700 }

.unconfirmed { fill: var(--unconfirmed); fill-opacity: 0.16; stroke: var(--unconfirmed); stroke-dasharray: 2 4 }
.stray { fill: none; stroke: var(--stray); stroke-width: 2; stroke-dasharray: 6 4 }
.stray[data-heard="broken"] { stroke: var(--broken); stroke-width: 3 }
