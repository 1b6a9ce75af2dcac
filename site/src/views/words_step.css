h3 { margin: 0 0 6px; font-size: 0.9rem; }
ul { display: grid; gap: 4px; margin: 0; padding: 0; list-style: none; }
li { display: grid; grid-template-columns: minmax(0, 1fr) auto 12rem; align-items: center; gap: 0 14px; min-height: 32px; }
code { justify-self: start; padding: 2px 8px; border-radius: 6px; background: var(--role-wash); color: var(--role); font-weight: 700; overflow-wrap: anywhere; }
small { color: var(--muted-foreground); }
.reach { grid-column: 1 / -1; margin: 4px 0 6px; }
