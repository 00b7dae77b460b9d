.review { --drawing-height: max(18rem, 100dvh - 29rem); --stay-cursor: pointer; display: grid; grid-template-columns: minmax(0, 7fr) minmax(0, 6fr); gap: 1rem }
.stage { grid-column: 1 / -1 }
.views { display: grid; grid-template-columns: repeat(2, minmax(0, 1fr)); gap: 1rem }
figure { margin: 0 }
figcaption { margin: 0 0 0.3rem; color: inherit; font-size: 1rem; font-weight: 600; text-align: center }
.picked { fill: none; stroke: white; stroke-width: 4; pointer-events: none; filter: drop-shadow(0 0 5px white) }

.suspects { display: grid; align-content: start; gap: 0.6rem }
.group { display: grid; grid-template-columns: 7.5rem 1fr; align-items: center }
h3, p { margin: 0 }
h3 { font-size: 0.9rem; line-height: 1.25 }
h3 small { display: block; font-size: 0.75rem; font-weight: 400 }
.chips { display: flex; flex-wrap: wrap; gap: 0.3rem }
.chips button { padding-inline: 0.5rem }
.chips [aria-pressed="true"] { box-shadow: inset 0 0 0 2px var(--foreground) }

@media (max-width: 860px) {
  .review, .views { grid-template-columns: minmax(0, 1fr) }
}
