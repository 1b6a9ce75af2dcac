.row { --gap: 14px; }
.swatch { width: 26px; height: 26px; border-radius: 50%; background: var(--dl-accent); box-shadow: 0 0 0 1px var(--border); }
.swatch[aria-pressed="true"] { box-shadow: 0 0 0 2px var(--card), 0 0 0 4px var(--foreground); }
#series-note { overflow-wrap: anywhere; }
