ul { display: grid; grid-template-columns: repeat(auto-fill, minmax(17rem, 1fr)); gap: 0.75rem; margin: 0; padding: 0; list-style: none }
li { display: grid; margin: 0 }
button { display: grid; justify-content: start; gap: 0.15rem; padding: 0.9rem 1rem; border: 1px solid var(--border); border-radius: 10px; background: var(--card); text-align: start }
button:hover { border-color: var(--primary) }
strong { font: 700 1.15rem var(--font-heading); overflow-wrap: anywhere }
span { color: var(--muted-foreground) }
