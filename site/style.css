@import "stet/look";

@palette { color: #a8501e; gray: warm }

:root {
  --font-heading: "Iowan Old Style", Charter, Georgia, "Liberation Serif", serif;

  /* A plate is drawn in copper from inside the firebox, and in steel from outside. */
  --copper: light-dark(#fbf1e8, #4d2c1b);
  --copper-rim: light-dark(#9a5a30, #b87545);
  --steel: light-dark(#f0f3f6, #29343e);
  --steel-rim: light-dark(#566777, #73879a);
  --backdrop: light-dark(white, #191513);

  --sound: light-dark(#5c9274, #7fc79c);
  --doubtful: light-dark(#f2ab18, #ffc53d);
  --broken: light-dark(#c8201e, #f0443c);
  --untested: light-dark(#78716c, #b5a79c);
  --shade: light-dark(#292524, #a8a29e);
  --tapped: light-dark(#1668b0, #4da6ff);
  --unconfirmed: light-dark(#5b3fc4, #bba8ff);
  --stray: light-dark(#9a6400, #ffc53d);
  --cluster: light-dark(#ffdcd3, #6e1c1c);
  --cluster-edge: light-dark(#a3201a, #ffb4a3);
}

@media screen {
  html, body { background: light-dark(#f6f1e9, #0e0c0b) }
}

/* On a narrow screen the keys are at the bottom, where a toast would swallow a press. */
@media (max-width: 860px) {
  .toasts { --toasts-inset: 7rem 1rem auto auto }
}

/* The dark panel that a plate is drawn on. */
.stage {
  display: grid;
  grid-template-columns: minmax(0, 1fr);
  gap: 0.6rem;
  margin: 0;
  padding: 0.8rem;
  border: 1px solid #352d28;
  border-radius: 14px;
  background: var(--backdrop);
  color: var(--foreground);
}

/* This leaves room for the zoom buttons, which would cover a corner's stays. */
.with-zoom .drawing { padding-bottom: 2.6rem }

/* A new view starts out as the mirror image of itself, so the plate seems to turn round. */
.turning { width: 100% }

@media (prefers-reduced-motion: no-preference) {
  .turning.has-turned { animation: turn 0.5s ease-in-out }
}

@keyframes turn {
  from { transform: perspective(2400px) rotateY(180deg) }
  to { transform: perspective(2400px) rotateY(0) }
}
