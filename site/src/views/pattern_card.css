article { display: grid; gap: 8px; padding: 14px 14px 6px; border: 1px solid var(--border); border-radius: 10px; scroll-margin: 60px; }
footer { display: flex; align-items: center; gap: 14px; font-size: 0.85rem; }
.tally { display: flex; flex: 1; flex-wrap: wrap; gap: 2px 12px; }
label { display: flex; align-items: center; justify-content: space-between; gap: 8px; font-size: 0.85rem; }
label :global(select) { flex: none; width: 11rem; }

.pieces { display: flex; flex-wrap: wrap; align-items: start; row-gap: 6px; font: 14px var(--mono); }
.slot { display: grid; text-align: center; }
.piece { padding: 5px 1px; border: 1px solid transparent; font: inherit; text-align: center; white-space: pre-wrap; overflow-wrap: anywhere; }
button.piece { padding-inline: 6px; border-color: var(--border); border-radius: 6px; }
button.piece:hover { border-color: var(--role); background: var(--role-wash); }
.marked .piece { color: var(--role); font-weight: 700; }
.marked button.piece { border-color: var(--role); background: var(--role-wash); }
small { padding: 2px 2px 0; color: var(--role); font: 600 11px var(--font-sans); }
