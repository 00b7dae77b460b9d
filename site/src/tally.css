.tally { display: grid; grid-template-columns: repeat(auto-fit, minmax(5.75rem, 1fr)); gap: 0.6rem 0.5rem; margin: 0 }
dt { color: var(--muted-foreground); font-size: 0.78rem; font-weight: 400 }
dd { margin: 0; font: 700 1.45rem / 1.2 var(--font-heading); font-variant-numeric: lining-nums; white-space: nowrap }
