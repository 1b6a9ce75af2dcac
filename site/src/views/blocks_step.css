.adders { display: grid; grid-template-columns: repeat(4, 1fr); gap: 6px; }
.adders button { gap: 4px; padding-inline: 4px; }

.blocks { display: grid; flex: none; gap: 8px; }
.blocks > :global(li) { display: grid; grid-template-columns: auto minmax(0, 1fr) auto; align-items: center; gap: 0 6px; padding: 6px 8px; border: 1px solid var(--border); border-radius: 10px; background: var(--card); }
.title { display: flex; align-items: center; gap: 10px; text-align: start; }
.title > span:not(.badge) { display: grid; flex: 1; }
.title small { color: var(--muted-foreground); }
i { display: grid; padding: 8px; border-radius: 8px; background: var(--muted); color: var(--primary-text); }
.settings { grid-column: 1 / -1; padding: 12px 8px 8px; }
