section { display: grid; gap: 10px; padding-top: 16px; border-top: 1px solid var(--border); outline: none; }
.choices { display: grid; gap: 8px; }
.choices > :global(li) { display: grid; grid-template-columns: auto minmax(0, 1fr) auto; align-items: center; gap: 4px 6px; padding: 8px; border: 1px solid var(--border); border-radius: 10px; background: var(--card); }
.fields { display: flex; flex-wrap: wrap; gap: 6px; }
.fields select { flex: none; width: auto; }
.fields input { flex: 1 1 6rem; width: 0; font-family: var(--mono); }
.matches { grid-column: 2 / -1; font-size: 0.85rem; }
.matches details { border: 0; }
.matches summary { width: fit-content; min-height: 24px; padding: 0; }
.matches ul { max-height: 160px; margin: 6px 0 0; padding: 0; overflow: auto; font-size: 0.8rem; list-style: none; white-space: nowrap; }
