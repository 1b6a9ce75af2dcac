.preview { display: flex; flex-direction: column; gap: 14px; height: 100%; }

.switch { display: grid; grid-template-columns: auto minmax(0, 1fr); align-items: center; justify-items: start; gap: 6px 12px; }
.switch > span { color: var(--muted-foreground); font-size: 0.8rem; font-weight: 600; }
.segmented { max-width: 100%; flex-wrap: wrap; background: var(--border); }
.segmented button { flex: none; padding-inline: 10px; font-size: 0.8rem; white-space: nowrap; }

.window {
  display: flex;
  flex: 1;
  flex-direction: column;
  align-self: center;
  width: 100%;
  min-height: 0;
  overflow: hidden;
  border: 1px solid var(--border);
  border-radius: 12px;
  box-shadow: 0 14px 36px -18px #0007;
}
.window.phone { max-width: 390px; border: 6px solid #232a2e; border-radius: 28px; }
.address-bar { display: flex; align-items: center; gap: 8px; padding: 8px 14px; background: var(--card); color: var(--muted-foreground); font-size: 0.8rem; }
.address-bar span { overflow: hidden; text-overflow: ellipsis; white-space: nowrap; }
.dl-page { flex: 1; overflow-y: auto; }
.missing { margin: 0 32px 32px; padding: 56px 24px; border: 2px dashed var(--dl-line); border-radius: 14px; color: var(--dl-muted); text-align: center; }
