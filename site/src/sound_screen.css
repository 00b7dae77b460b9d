.sound-screen { --drawing-height: max(16rem, 100dvh - 16rem); display: grid; grid-template-columns: minmax(0, 1fr) 24rem; gap: 1rem }
figure { position: relative; grid-template-rows: auto 1fr auto; align-items: center }
.stage-bar { display: flex; flex-wrap: wrap; align-items: center; justify-content: space-between; gap: 0.4rem }
.round { margin: 0 0.4rem; font-weight: 600 }

/* A warning can come or go at any key press, so it lies over the foot of the plate and takes no room. */
.over-plate { position: absolute; inset: 0 0.4rem; display: grid; align-content: end; pointer-events: none }
.over-plate :global(.alert) { position: sticky; bottom: 0.5rem; padding: 0.3rem 0.6rem; font-size: 0.8rem }

.controls { display: grid; align-content: start; gap: 0.8rem }
#deck { display: grid; gap: 0.7rem; padding: 1rem; outline: none }

/* The counter and the prompts share this room, so that the keys below it never move. */
.readout { position: relative; min-height: calc(6.8rem + 1.05 * var(--place-size)); --place-size: clamp(2.6rem, 5.5vw, 4.6rem) }
.totals { padding: 0 1rem }
.tools { display: grid; grid-template-columns: 1fr 1fr; gap: 0.5rem }
.say { grid-column: 1 / -1 }
.switches { justify-items: center }

@media (max-width: 860px) {
  .sound-screen { --drawing-height: 36dvh; grid-template-columns: minmax(0, 1fr); gap: 0.6rem }
  figure { gap: 0.2rem; padding: 0.4rem }
  .round { flex: 1; margin-right: 0; font-size: 0.72rem; line-height: 1.2 }
  #deck { padding: 0.7rem }
}
