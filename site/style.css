/* The senses have the same colors as in src/draw/palette.stet. */
:root {
  --touch: #5cd0ff;
  --ache: #ff7a62;
  --chord: #ffd062;
  --stroke: #6cf5a4;
  --ink: #e4e9ff;
  --muted: #a0aad2;
  color-scheme: dark;
}

html, body { margin: 0; height: 100%; overflow: hidden; }
body { font: 15px/1.45 system-ui, sans-serif; color: var(--ink); background: #050818; }
canvas { position: fixed; inset: 0; width: 100%; height: 100%; touch-action: none; cursor: crosshair; }

.sense-touch { color: var(--touch); }
.sense-ache { color: var(--ache); }
.sense-chord { color: var(--chord); }
.sense-stroke { color: var(--stroke); }

.lanes { margin: 0; padding: 0; list-style: none; pointer-events: none; user-select: none; }
.lanes li { position: fixed; translate: -6.6em -50%; white-space: pre; font-variant-numeric: tabular-nums; }
.lanes b { display: inline-block; min-width: 3.3em; font-weight: 600; }

.no-gpu { position: fixed; inset: 40% 0 auto; text-align: center; }

button { font: inherit; color: inherit; background: none; border: 0; cursor: pointer; }
:focus-visible { outline: 2px solid var(--touch); outline-offset: 1px; }

.toolbar > div, .floating-panel, .toast {
  color: var(--ink);
  background: rgb(10 13 36 / 0.82);
  border: 1px solid rgb(140 160 255 / 0.2);
  border-radius: 14px;
}

.floating-panel { padding: 6px 12px; font-size: 13px; }
.toasts { --toasts-inset: auto 16px 90px auto; border: 0; background: none; }
.toast { display: flex; gap: 12px; margin-top: 6px; padding: 10px 16px; }

.toolbar {
  position: fixed;
  inset: auto 8px 14px;
  display: flex;
  flex-wrap: wrap;
  justify-content: center;
  gap: 6px 12px;
  pointer-events: none;
  user-select: none;
}

.toolbar > div { display: flex; gap: 2px; padding: 4px; pointer-events: auto; }
.toolbar svg { width: 20px; height: 20px; }

.toolbar button {
  display: grid;
  justify-items: center;
  gap: 1px;
  min-width: 4.6em;
  padding: 6px 6px 4px;
  border-radius: 10px;
  font-size: 12px;
  color: var(--muted);
}

.toolbar button:hover { color: var(--ink); }
.toolbar button[aria-pressed="true"] { color: white; background: rgb(110 150 255 / 0.24); }

.readout {
  position: fixed;
  margin: 0;
  padding: 1px 8px;
  translate: -50% -48px;
  border-radius: 8px;
  font-size: 12px;
  white-space: nowrap;
  background: rgb(10 13 36 / 0.8);
  pointer-events: none;
}
