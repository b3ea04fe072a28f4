.tie { display: grid; grid-template-columns: 3.5rem 1fr; gap: .75rem; align-items: baseline }
.tie h3 { margin: 0; color: var(--primary-text); font-variant-numeric: tabular-nums }
.tie ul { display: grid; gap: .5rem; margin: 0; padding: 0; list-style: none }
