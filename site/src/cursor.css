.trail { fill: none; stroke: rgb(255 255 255 / 0.11); stroke-width: 34; stroke-linecap: round }
.cursor { filter: drop-shadow(0 0 5px rgb(255 255 255 / 0.6)) }
.cursor circle { fill: none; stroke: white; stroke-width: 3.5 }
.cursor path { fill: white }
.leftward { scale: -1 1 }

@media (prefers-reduced-motion: no-preference) {
  .cursor { transition: translate 0.12s ease-out }
}
