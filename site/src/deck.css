/* It's out of the flow, so that the keys stay put however its words wrap. */
.counter { position: absolute; inset: 0; display: grid; align-content: start; gap: 0.3rem; overflow-y: auto }
p { margin: 0 }
.heading { font-size: 1rem; font-weight: 600 }
.place { font: 700 var(--place-size) / 1.05 var(--font-heading); font-variant-numeric: lining-nums }
.over .place { color: var(--broken) }

/* There's always room for two lines, so that the tape doesn't jump. */
.advice { min-height: 2lh; color: var(--muted-foreground) }

.tape { display: flex; gap: 2px; height: 1.4rem; overflow: hidden }
.leftward { flex-direction: row-reverse }
.tape span { flex: 1; border-radius: 3px; background: var(--border) }
.tape [data-heard="sound"] { background: var(--sound) }
.tape [data-heard="doubtful"] { background: var(--doubtful) }
.tape [data-heard="broken"] { background: var(--broken) }
.tape [data-heard="nothing"] { background: var(--untested) }
.tape .extra { background-image: repeating-linear-gradient(45deg, #0009 0 3px, transparent 3px 6px) }

.keys, .row-keys { display: grid; grid-auto-columns: 1fr; grid-auto-flow: column; gap: 0.5rem }

/* A key that sank or shrank as it was pressed would miss a press at its edge. */
button { scale: none; touch-action: manipulation; user-select: none }
.row-keys button { flex-direction: column; gap: 0.1rem; min-height: 3rem; padding: 0 0.3rem; line-height: 1.2; text-align: center; white-space: normal }

.key {
  display: grid;
  place-content: center;
  justify-items: center;
  gap: 0.35rem;
  min-height: clamp(6rem, 17vh, 9rem);
  margin-bottom: 4px;
  border: 2px solid var(--tone);
  border-radius: 12px;
  background: color-mix(in srgb, var(--tone) 15%, var(--card));
  box-shadow: 0 4px 0 var(--tone);
  font-size: 1.05rem;
}
.off .key { filter: grayscale(1); opacity: 0.4 }
.key:active { box-shadow: none; background: color-mix(in srgb, var(--tone) 40%, var(--card)) }
.key :global(.call-icon) { font-size: 1.8rem }
.key-sound { --tone: var(--sound) }
.key-doubtful { --tone: var(--doubtful) }
.key-broken { --tone: var(--broken) }
.key-nothing { --tone: var(--untested); display: flex; align-items: center; margin: 0; border-width: 1px; border-radius: var(--radius); box-shadow: none; font-size: inherit }

@media (max-width: 480px) {
  button :global(kbd) { display: none }
}
