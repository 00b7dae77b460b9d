.app { max-width: 88rem; margin: auto; padding: 0 clamp(0.6rem, 2vw, 1.5rem) 0.75rem }
.masthead { display: flex; align-items: center; gap: 0.5rem; min-height: 3.25rem }
.name { display: flex; flex: 1; align-items: center; gap: 0.5rem; color: var(--primary-text); font: 700 1.1rem var(--font-heading) }

@media (max-width: 480px) {
  .at-work .name span { display: none }
}

@media print {
  .app { padding: 0 }
  .masthead { display: none }
}
