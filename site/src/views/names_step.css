.pens { position: sticky; top: -18px; z-index: 1; display: flex; flex-wrap: wrap; gap: 6px; margin: -8px -4px; padding: 8px 4px; background: var(--card); }
.pen { display: inline-flex; align-items: center; gap: 6px; padding: 5px 12px; border-radius: 99px; background: var(--role-wash); color: var(--role); font-weight: 600; }
.pen[aria-pressed="true"] { background: var(--role); color: var(--card); }

.unread { display: grid; gap: 6px; margin: 0; padding: 0 12px; list-style: none; }
.unread li { display: flex; align-items: center; justify-content: space-between; gap: 12px; }
.unread code { overflow-wrap: anywhere; }
