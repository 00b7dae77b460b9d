.plate-bar { display: flex; flex-wrap: wrap; align-items: center; justify-content: space-between; gap: 0 1rem; margin-bottom: 0.7rem }
h1 { margin: 0; font-size: clamp(1.2rem, 3vw, 1.8rem); overflow-wrap: anywhere }
.panel { margin: 0; padding: 0 }

@media print {
  .plate-bar { display: none }
}
