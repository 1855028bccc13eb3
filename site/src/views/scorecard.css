.scorecard { --background: var(--paper); --card: var(--paper); --popover: var(--paper); }
.scorecard :global(:is(table, tr, th, td)) { background: var(--paper); }
.scorecard :global(td) { height: auto; padding-block: 0.3rem; }

/* As on a paper card, a score under par is circled, and one over par is boxed. */
b { display: inline-grid; place-items: center; min-width: 1.55rem; height: 1.55rem; }
.under { border-radius: 50%; background: var(--gold); }
.over { border: 1.5px solid var(--pencil); }

dl { display: flex; justify-content: space-around; margin: 1rem 0 0; text-align: center; }
dt { color: var(--pencil); font-size: 0.85rem; }
dd { margin: 0; font: 700 1.6rem var(--font-heading); }
