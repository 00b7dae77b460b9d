.app { max-width: 88rem; margin: auto; padding: 0 clamp(0.6rem, 2vw, 1.5rem) 0.75rem }
.masthead { display: flex; align-items: center; justify-content: space-between; gap: 0.5rem; min-height: 3.25rem }
.name { display: flex; align-items: center; gap: 0.5rem; color: var(--primary-text); font: 700 1.1rem var(--font-heading) }

@media print {
  .app { padding: 0 }
  .masthead { display: none }
}
