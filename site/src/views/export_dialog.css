.export { width: 38rem; --code-max-height: 36vh; }
ul { display: grid; gap: 10px; margin: 18px 0; padding: 0; list-style: none; }
li { display: flex; align-items: center; gap: 10px; }
li span { flex: 1; overflow-wrap: anywhere; }
i { display: grid; }
.sample-link { display: grid; gap: 6px; overflow-wrap: anywhere; }
footer { margin-top: 18px; }
