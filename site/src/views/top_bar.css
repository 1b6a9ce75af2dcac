header { display: flex; align-items: center; gap: 6px; padding: 8px 20px; border-bottom: 1px solid var(--border); background: var(--card); }
h1 { display: flex; flex: 1; align-items: center; gap: 10px; margin: 0; font-size: 1rem; }
h1 :global(svg) { box-sizing: content-box; padding: 7px; border-radius: 8px; background: var(--primary); color: var(--primary-foreground); }
footer { margin-top: 18px; }
