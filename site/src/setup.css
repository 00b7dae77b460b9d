h1 { margin: 0 0 0.7rem; font-size: 1.8rem }
.setup { --drawing-height: max(18rem, 100dvh - 17rem); display: grid; grid-template-columns: 22rem minmax(0, 1fr); gap: 1rem }
form { align-content: start }
.pair { display: grid; grid-template-columns: 1fr 1fr; gap: 0.75rem }
figure { grid-template-rows: auto 1fr auto; align-items: center }

g { cursor: pointer }
.reach { fill: transparent }
g:hover .reach { fill: rgb(255 255 255 / 0.15) }
.head { fill: var(--rim); stroke: rgb(255 255 255 / 0.55); stroke-width: 1.5 }
.gap .head { fill: none; stroke-dasharray: 2 4; stroke-opacity: 0.6 }

@media (max-width: 860px) {
  .setup { grid-template-columns: minmax(0, 1fr) }
  figure { order: -1 }
}
