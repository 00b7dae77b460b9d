.welcome { display: grid; grid-template-columns: 2fr 3fr; align-items: center; gap: 2.5rem 3rem; padding-top: 1.5rem }
.pitch { display: grid; gap: 1.25rem }
h1 { font-size: clamp(1.9rem, 3.6vw, 2.9rem); line-height: 1.08 }
.pitch p { margin: 0; color: var(--muted-foreground); font-size: 1.1rem }
.pitch .row button { min-height: 2.9rem; padding-inline: 1.3rem; font-size: 1rem }
figure { justify-items: center }

.promises { display: grid; grid-column: 1 / -1; grid-template-columns: repeat(3, 1fr); gap: 2rem; padding: 0; list-style: none }
.promises li { margin: 0; padding-top: 0.8rem; border-top: 2px solid var(--primary); color: var(--muted-foreground) }
.promises h2 { margin-bottom: 0.3rem; color: var(--foreground); font-size: 1.15rem }

@media (max-width: 800px) {
  .welcome, .promises { grid-template-columns: minmax(0, 1fr); gap: 1.5rem }
}
