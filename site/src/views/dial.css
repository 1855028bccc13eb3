.dial { display: grid; grid-template-columns: auto 1fr; gap: 0.2rem; }
.dial span { color: var(--moss); }
.dial b { text-align: right; white-space: nowrap; }
.dial input { grid-column: span 2; width: 100%; min-width: 0; accent-color: var(--gold); --primary-text: var(--gold); }
