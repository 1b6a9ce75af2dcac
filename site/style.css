@import "stet/look";
@import "./download-page.css";

@palette { color: #23606e; gray: cool }

/* The exported page has only the browser's own styles under it, so its preview sheds the look's. */
:where(.dl-page *), :where(.dl-page *)::before, :where(.dl-page *)::after { all: revert; }

:root {
  --font-sans: -apple-system, "Segoe UI", Roboto, Arial, "PingFang SC", "Microsoft YaHei", sans-serif;
  --mono: ui-monospace, "SF Mono", Consolas, "Liberation Mono", monospace;
}

code { font-family: var(--mono); }

.builder.side-by-side { display: grid; grid-template: auto minmax(0, 1fr) / minmax(0, 1fr); height: 100dvh; }
.half { display: flex; flex-direction: column; min-width: 0; }
.side-by-side .half { height: 100%; }
.half > [role="tablist"] { flex: none; margin: 0; padding: 4px 20px 0; }
.half > [role="tabpanel"] { display: flex; flex: 1; flex-direction: column; gap: 14px; min-height: 0; margin: 0; padding: 18px 20px; overflow: auto; }
.half hgroup h2 { font-size: 1.1rem; }
.steps { background: var(--card); }
.step-number { display: grid; place-items: center; width: 20px; height: 20px; border-radius: 50%; background: var(--muted); font-size: 11px; }
[aria-selected="true"] .step-number { background: var(--primary); color: var(--primary-foreground); }
.outcomes { background: var(--muted); }

/* Each pen's color follows its part of a name through the steps. */
.role-release { --role: light-dark(#1d56b8, #8db6ff); }
.role-system { --role: light-dark(#14703f, #6fd39a); }
.role-processor { --role: light-dark(#a3470a, #ffb074); }
.role-edition { --role: light-dark(#8034ab, #d6a2f5); }
.role-release, .role-system, .role-processor, .role-edition { --role-wash: color-mix(in srgb, var(--role) 12%, var(--card)); }

.nudge { display: flex; align-items: center; justify-content: space-between; gap: 12px; padding: 8px 12px; border-radius: 8px; background: light-dark(#fdf3d8, #3a2f12); }
.nudge.welcome { background: color-mix(in srgb, var(--primary) 12%, var(--card)); }
.nudge button { flex: none; }
select.unanswered { border-color: #c98a00; background-color: light-dark(#fdf3d8, #3a2f12); }

.outcomes .card { padding: 12px; }
.outcomes td code { padding: 0; background: none; overflow-wrap: anywhere; }
.outcomes td .link:not(:hover) { text-decoration: none; }
.two-lines { display: grid; }
.two-lines small { color: var(--muted-foreground); overflow-wrap: anywhere; }

@media (max-width: 520px) {
  .step-number { display: none; }
}
