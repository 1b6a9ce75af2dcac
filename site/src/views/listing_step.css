.paste { display: flex; flex: 1; min-height: 220px; }
textarea { flex: 1; max-height: none; field-sizing: fixed; resize: none; font: 12px/1.7 var(--mono); text-overflow: clip; white-space: pre; }
.listed-folder { margin: 0; overflow-wrap: anywhere; }
.skipped { max-height: 160px; margin: 6px 0 0; padding: 0; overflow: auto; font-size: 0.8rem; list-style: none; white-space: nowrap; }
