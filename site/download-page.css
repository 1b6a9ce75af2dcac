/* The download page's styles. The export has a copy of this file, and the preview uses it too. */
.dl-cinnabar { --dl-accent: #b5352a; }
.dl-jade { --dl-accent: #0d7259; }
.dl-indigo { --dl-accent: #2d4fa8; }
.dl-plum { --dl-accent: #7a2a80; }
.dl-ink { --dl-accent: #2b2f36; }

.dl-page {
  --dl-muted: #665f57;
  --dl-line: #e5dfd4;
  --dl-mono: ui-monospace, "SF Mono", Consolas, "Liberation Mono", monospace;
  container-type: inline-size;
  color-scheme: light;
  border-top: 5px solid var(--dl-accent);
  background: #fcfaf6;
  color: #221f1c;
  font: 16px/1.55 -apple-system, "Segoe UI", Roboto, Arial, "PingFang SC", "Microsoft YaHei", sans-serif;
  overflow-wrap: anywhere;
}
.dl-page :where(h1, h2, h3, p) { margin: 0; }
.dl-page :where(a) { color: var(--dl-accent); text-underline-offset: 3px; }
.dl-page :focus-visible { outline: 2px solid var(--dl-accent); outline-offset: 2px; }

.dl-sheet { max-width: 780px; margin: 0 auto; padding: 32px 32px 56px; }
.dl-mirror { color: var(--dl-accent); font-size: 12px; font-weight: 700; letter-spacing: 0.1em; text-transform: uppercase; }
.dl-title { font: 700 44px/1.25 Georgia, "Liberation Serif", "Songti SC", serif; }
.dl-tagline { color: var(--dl-muted); font-size: 18px; }
.dl-block { margin-top: 32px; }
.dl-heading { margin-bottom: 10px; font-size: 19px; }
.dl-note { margin: 10px 0; padding: 8px 12px; border-radius: 8px; background: #fbf0d3; color: #664a06; font-size: 14px; }

.dl-release { display: flex; align-items: center; gap: 8px; margin-top: 14px; font-size: 16px; }
.dl-label { font-weight: 700; }
.dl-badge { padding: 0 8px; border-radius: 99px; background: #fbf0d3; color: #664a06; font-size: 12px; font-weight: 700; }
.dl-count { margin-left: auto; color: var(--dl-muted); font-size: 14px; }

.dl-fold { border-bottom: 1px solid var(--dl-line); }
.dl-fold > summary { display: flex; align-items: center; gap: 8px; padding: 10px 0; list-style: none; cursor: pointer; }
.dl-fold > summary::-webkit-details-marker { display: none; }
.dl-fold > summary::before { content: "+"; width: 14px; color: var(--dl-accent); font-weight: 700; }
.dl-fold[open] > summary::before { content: "−"; }

.dl-table { width: 100%; border-collapse: collapse; font-size: 14px; line-height: 1.35; }
.dl-table :is(th, td) { padding: 8px 14px 8px 0; text-align: left; }
.dl-table th { color: var(--dl-muted); font-size: 12px; white-space: nowrap; }
.dl-table .dl-size { color: var(--dl-muted); text-align: right; white-space: nowrap; }
.dl-table .dl-verify { padding-right: 0; text-align: right; }
.dl-row { border-top: 1px solid var(--dl-line); }
.dl-machine { width: 130px; white-space: nowrap; }
.dl-system { font-weight: 700; }
.dl-processor { color: var(--dl-muted); font-size: 13px; }
.dl-name { font: 13px var(--dl-mono); text-decoration: none; }
.dl-name:hover { text-decoration: underline; }
.dl-check {
  display: inline-block;
  margin: 2px 0 2px 6px;
  padding: 1px 8px;
  border: 1px solid var(--dl-line);
  border-radius: 6px;
  background: white;
  color: var(--dl-muted);
  font-size: 12px;
  text-decoration: none;
  white-space: nowrap;
}
.dl-check:hover { border-color: var(--dl-accent); color: var(--dl-accent); }

.dl-card { padding: 20px 22px; border: 1px solid var(--dl-line); border-radius: 14px; background: white; box-shadow: 0 6px 20px -12px #4a3a2055; }
.dl-for { margin-bottom: 10px; color: var(--dl-muted); font-size: 14px; font-weight: 700; }
.dl-button {
  display: inline-grid;
  grid-template-columns: auto 1fr;
  align-items: center;
  column-gap: 16px;
  padding: 13px 26px 13px 20px;
  border-radius: 10px;
  background: var(--dl-accent);
  color: white;
  line-height: 1.35;
  text-decoration: none;
}
.dl-button::before { content: "↓"; grid-row: span 2; padding: 0 4px 3px; border-bottom: 2px solid; font-size: 24px; line-height: 1; }
.dl-button:hover { filter: brightness(1.12); }
.dl-action { font-size: 19px; font-weight: 700; }
.dl-facts { font-size: 13px; }
.dl-chosen { margin-top: 10px; }
.dl-others { margin-top: 14px; padding-top: 10px; border-top: 1px solid var(--dl-line); color: var(--dl-muted); font-size: 13px; }
.dl-other { display: flex; flex-wrap: wrap; align-items: baseline; column-gap: 8px; }
.dl-question { font-size: 20px; font-weight: 700; }
.dl-hint { color: var(--dl-muted); font-size: 14px; }
.dl-choices { display: flex; flex-wrap: wrap; gap: 6px; margin: 4px 0 10px; }
.dl-choice { padding: 3px 12px; border: 1px solid var(--dl-accent); border-radius: 8px; background: white; color: var(--dl-accent); font: inherit; cursor: pointer; }
.dl-choice:hover { background: var(--dl-accent); color: white; }
.dl-card .dl-choices { gap: 8px; margin-top: 10px; }
.dl-card .dl-choice { padding: 9px 18px; font-weight: 700; }
.dl-chooser { font-size: 14px; }
.dl-chooser .dl-fold { border: 0; }
.dl-chooser summary { color: var(--dl-muted); }

.dl-steps { margin: 0; padding-left: 24px; }
.dl-steps li { margin: 6px 0; padding-left: 4px; }
.dl-steps li::marker { color: var(--dl-accent); font-weight: 700; }
.dl-command { margin: 6px 0 10px; padding: 10px 14px; border-radius: 8px; background: #262320; color: #f4efe6; font: 13px/1.5 var(--dl-mono); white-space: pre-wrap; user-select: all; }

@container (max-width: 540px) {
  .dl-sheet { padding: 24px 18px 40px; }
  .dl-title { font-size: 34px; }
  .dl-card { padding: 16px; }
  .dl-button { display: grid; column-gap: 12px; padding-inline: 14px; }
  .dl-action { font-size: 17px; }
  .dl-table thead { display: none; }
  .dl-row { display: flex; flex-wrap: wrap; align-items: center; gap: 3px; padding: 10px 0; }
  .dl-table td { padding: 0; }
  .dl-machine { display: flex; align-items: baseline; gap: 8px; width: 100%; }
  .dl-file { width: 100%; }
}
