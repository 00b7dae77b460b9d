.paper { --drawing-height: 24rem; --background: white; max-width: 54rem; margin: 0 auto; background: white; color: var(--foreground) }
.paper > :global(* + *) { margin-top: 1rem }
header { display: flex; align-items: start; justify-content: space-between; gap: 1rem; padding-bottom: 0.6rem; border-bottom: 2px solid }
p, h2, h3, figure { margin: 0 }
h2 { font: 700 clamp(1.2rem, 5vw, 1.9rem) / 1.2 var(--font-heading); overflow-wrap: anywhere }
.kicker, h3 { font-size: 0.78rem; font-weight: 700; letter-spacing: 0.1em; text-transform: uppercase }
h3 { margin-bottom: 0.3rem }

.not-placed, .out-of-reach, .unfinished { display: flex; flex-wrap: wrap; gap: 0 0.4em; padding: 0.5rem 0.8rem; border: 2px dotted var(--unconfirmed); border-radius: 8px }
.not-placed { border-color: var(--broken) }
.out-of-reach { border-color: var(--shade) }

small { display: block; color: var(--muted-foreground) }
.item-call { display: inline-flex; align-items: center; gap: 0.3rem }
.evidence { font-size: 0.8rem; overflow-wrap: anywhere }
.boxes { display: inline-flex; flex-wrap: wrap; gap: 0.15rem 0.6rem; font-size: 0.8rem }
.boxes span::before { content: ""; display: inline-block; width: 1em; height: 1em; margin-right: 0.3em; border: 1px solid; vertical-align: -0.15em }

footer { font-size: 0.8rem }
.signature { display: grid; grid-template-columns: 2fr 2fr 1fr; gap: 1.5rem; margin-top: 2.2rem }
.signature span { border-bottom: 1px solid }

@media screen {
  .paper { padding: clamp(0.8rem, 4vw, 2.5rem); border-radius: 4px; box-shadow: 0 2px 14px rgb(0 0 0 / 0.16) }
}

/* Both views fit on the first sheet, and the work list begins the second. The size of
   the labels is worked out from this height, in frame.stet. */
@media print {
  .paper { --drawing-height: 80mm; max-width: none; print-color-adjust: exact }
  .paper > :global(* + *) { margin-top: 0.4rem }
  .not-placed, .out-of-reach, .unfinished { padding-block: 0.1rem; font-size: 0.8rem }
  header .muted { display: inline; margin-right: 0.6em }
  button { display: none }
  figure, footer, .work :global(tr) { break-inside: avoid }
  .work { break-before: page }
  .boxes { flex-wrap: nowrap; white-space: nowrap }

  /* The table leaves a wide gap after a column of numbers, and the tick boxes need that room. */
  .work :global(tr > .numeric + *) { padding-inline-start: 0.75rem }
}
