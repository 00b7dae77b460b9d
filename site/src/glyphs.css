.glyph-untested { fill: none; stroke: var(--untested); stroke-width: 1.5 }
.glyph-sound { fill: var(--sound) }
.glyph-doubtful { fill: var(--doubtful); stroke: var(--doubtful); stroke-width: 4; stroke-linejoin: round }
.glyph-broken { fill: var(--broken) }
.glyph-sign { stroke: white; stroke-width: 3.2; stroke-linecap: round }
.on-doubtful { stroke: #221604 }
.glyph-dispute { fill: white; stroke: #1c1917 }
.glyph-dispute-sign { stroke: #1c1917; stroke-width: 1.3; stroke-linecap: round }
.glyph-shade { fill: var(--shade); fill-opacity: 0.25 }
.glyph-hatch { fill: none; stroke: var(--shade); stroke-width: 2 }
.glyph-tapped { fill: var(--tapped); fill-opacity: 0.4 }

/* On a sheet whose stays are tiny, hatching runs together into a gray that hides the bad ones. So it's
   finer there, and they're larger and edged in black, which also shows on a printer with no color. */
:global(.crowded .drawing) .glyph-shade { fill-opacity: 0.06 }
:global(.crowded .drawing) .glyph-hatch { stroke-width: 0.8 }
:global(.crowded .drawing) :is(.glyph-broken, .glyph-doubtful, .glyph-sign) { scale: 1.3 }
:global(.crowded) :is(.glyph-broken, .glyph-doubtful) { stroke: black; stroke-width: 2.4 }

.call-icon { display: inline-block; flex: none; width: 1.3em; height: 1.3em; vertical-align: -0.28em }

.legend {
  display: flex;
  flex-wrap: wrap;
  justify-content: center;
  gap: 0.2rem 1rem;
  margin: 0;
  padding: 0;
  color: var(--muted-foreground);
  font-size: 0.78rem;
  list-style: none;
}
.legend li { display: flex; align-items: center; gap: 0.3rem; margin: 0 }
.swatch { width: 1.7em; height: 1.1em; border-radius: 1em }
.swatch.cluster { border: 1.5px solid var(--cluster-edge); background: var(--cluster) }
.swatch.stray { border: 1.5px dashed var(--stray) }
.swatch.unconfirmed {
  border: 1.5px dotted var(--unconfirmed);
  border-radius: 3px;
  background: color-mix(in srgb, var(--unconfirmed) 20%, transparent);
}
