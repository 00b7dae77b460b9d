.prompt { display: grid; gap: 0.4rem; align-content: center; min-height: 10rem }
h2 { margin: 0; font: 700 1.7rem / 1.15 var(--font-heading) }
p { margin: 0 }
button { min-height: 2.75rem }

.miscount {
  padding: 1.25rem;
  border: 2px dotted var(--unconfirmed);
  border-radius: 12px;
  background: color-mix(in srgb, var(--unconfirmed) 12%, transparent);
}
.miscount h2 { color: var(--unconfirmed) }

/* This keeps clear of where "End row" was, so that a double tap there doesn't undo itself. */
.ghost { justify-self: start; max-width: 50% }
