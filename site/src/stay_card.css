section { display: grid; grid-template-columns: repeat(auto-fit, minmax(17rem, 1fr)); gap: 1rem }
.record { display: grid; align-content: start; gap: 0.55rem }
h2 { margin: 0; font: 700 2.2rem / 1 var(--font-heading); font-variant-numeric: lining-nums }
h2 small { color: inherit; font: 600 1.1rem var(--font-sans) }
p, ol, li { margin: 0 }
ol { display: grid; gap: 0.25rem; padding: 0; list-style: none }
:is(h2, li) :global(.call-icon) { margin-right: 0.35rem }
button { padding-inline: 0.55rem }
