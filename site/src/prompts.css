.prompt { position: absolute; inset: 0; display: grid; grid-template-columns: minmax(0, 1fr); align-content: space-around; gap: 0.2rem; overflow-y: auto }
h2 { margin: 0; font: 700 clamp(1.3rem, 2.5vw, 1.7rem) / 1.15 var(--font-heading) }
p { margin: 0 }

.choices { display: flex; gap: 0.4rem; padding: 3px }
.choices button { flex: 1 1 auto; min-width: 0; min-height: 2.5rem; padding: 0 0.5rem; line-height: 1.1; white-space: normal }

/* There may be a button for each of 26 rows. */
.rows { overflow-x: auto; scrollbar-width: thin }
.rows button { flex: 1 0 40%; min-height: 2.25rem; white-space: nowrap }

.miscount {
  padding: 0.2rem 0.5rem;
  border: 2px dotted var(--unconfirmed);
  border-radius: 12px;
  background: color-mix(in srgb, var(--unconfirmed) 12%, transparent);
}
.miscount h2 { color: var(--unconfirmed) }
.miscount button:not(.primary) { border: 1px solid var(--unconfirmed); background: var(--card) }
