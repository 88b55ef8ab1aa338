/* The senses have the same colors as in src/draw/palette.stet. */
:root {
  --touch: #5cd0ff;
  --ache: #ff7a62;
  --chord: #ffd062;
  --stroke: #6cf5a4;
  --blocker: #b69cff;
  --ink: #e4e9ff;
  --muted: #a0aad2;
  color-scheme: dark;
}

html, body { margin: 0; height: 100%; overflow: hidden; }
body { font: 15px/1.45 system-ui, sans-serif; color: var(--ink); background: #050818; }
canvas { position: fixed; inset: 0; width: 100%; height: 100%; touch-action: none; cursor: crosshair; }

.sense-touch { color: var(--touch); }
.sense-ache { color: var(--ache); }
.sense-chord { color: var(--chord); }
.sense-stroke { color: var(--stroke); }

.lanes { margin: 0; padding: 0; list-style: none; pointer-events: none; user-select: none; }
.lanes li { position: fixed; translate: -6.6em -50%; white-space: pre; font-variant-numeric: tabular-nums; }
.lanes b { display: inline-block; min-width: 3.3em; font-weight: 600; }

.no-gpu { position: fixed; inset: 40% 0 auto; text-align: center; }

button { font: inherit; color: inherit; background: none; border: 0; cursor: pointer; }
:focus-visible { outline: 2px solid var(--touch); outline-offset: 1px; }

.toolbar > div, .watch, .floating-panel, .toast, dialog {
  color: var(--ink);
  background: rgb(10 13 36 / 0.82);
  border: 1px solid rgb(140 160 255 / 0.2);
  border-radius: 14px;
}

.floating-panel { padding: 6px 12px; font-size: 13px; }
.floating-panel kbd { margin-left: 0.5em; padding: 0 0.4em; border: 1px solid var(--muted); border-radius: 4px; }
.toasts { --toasts-inset: 16px 16px auto auto; border: 0; background: none; }
.toasts, .toast { pointer-events: none; }
.toast button { pointer-events: auto; }
.toast { display: flex; gap: 12px; margin-top: 6px; padding: 10px 16px; }

dialog { max-width: 24em; padding: 16px 20px; }
dialog::backdrop { background: rgb(5 8 24 / 0.6); }
dialog h2 { margin: 0; font-size: 1.15em; }
dialog label { display: flex; align-items: center; gap: 0.5em; margin-bottom: 1.1em; cursor: pointer; }
dialog button { margin-right: 0.5em; padding: 0.3em 0.9em; border-radius: 1em; background: rgb(110 150 255 / 0.24); }

.toolbar {
  position: fixed;
  inset: auto 8px 14px;
  display: flex;
  flex-wrap: wrap;
  justify-content: center;
  gap: 6px 12px;
  pointer-events: none;
  user-select: none;
}

.toolbar > div { display: flex; gap: 2px; padding: 4px; pointer-events: auto; }
.toolbar svg { width: 20px; height: 20px; }

.toolbar button {
  display: grid;
  justify-items: center;
  gap: 1px;
  min-width: 4.6em;
  padding: 6px 6px 4px;
  border-radius: 10px;
  font-size: 12px;
  color: var(--muted);
}

.toolbar button:hover { color: var(--ink); }
.toolbar button:disabled { color: var(--muted); opacity: 0.4; cursor: default; }
.toolbar button[aria-pressed="true"] { color: white; background: rgb(110 150 255 / 0.24); }

.readout {
  padding: 1px 8px;
  border: 0;
  border-radius: 8px;
  font-size: 12px;
  white-space: nowrap;
  background: rgb(10 13 36 / 0.8);
  pointer-events: none;
}

.crosshair {
  position: fixed;
  z-index: 1;
  width: 21px;
  height: 21px;
  translate: -50% -50%;
  border-radius: 50%;
  background:
    linear-gradient(white, white) center / 1px 100% no-repeat,
    linear-gradient(white, white) center / 100% 1px no-repeat;
  opacity: 0;
  pointer-events: none;
}

#crosshair-keys {
  display: none;
  position: fixed;
  inset: auto 8px 84px;
  margin: 0;
  text-align: center;
  font-size: 13px;
  color: var(--muted);
  pointer-events: none;
}

.crosshair:focus { opacity: 1; }
.crosshair:focus + #crosshair-keys { display: block; }

/* The guide grows with the picture, so that it keeps to the sky behind the figure. */
.guide {
  position: fixed;
  left: 1.9em;
  top: calc(50% - min(13.9vw, 23.5vh));
  box-sizing: border-box;
  width: 23.5em;
  font-size: clamp(10px, min(1.04vw, 1.76vh), 20px);
  pointer-events: none;
  user-select: none;
}

.guide.over-figure {
  background: rgb(10 13 36 / 0.86);
  box-shadow: 0 0 0 0.9em rgb(10 13 36 / 0.86);
  border-radius: 2px;
}

.guide summary, .guide button { pointer-events: auto; }
.guide summary { cursor: pointer; color: var(--muted); }
.guide h1 { display: inline; font: italic 1.75em/1.2 Georgia, "Liberation Serif", serif; color: var(--ink); }
.guide h2 { margin: 0; font-size: 1.15em; font-weight: 600; }
.guide p { margin: 0.35em 0; color: #c3cbee; }
.guide .done, .guide small { color: #7f89b5; }
.guide .moral { color: #ffe9b8; }
.guide [role="tablist"] { display: flex; gap: 0.45em; margin: 0.7em 0 0.8em; }
.guide [role="tab"] { padding: 0; border-radius: 50%; }

.guide [role="tab"] span {
  display: grid;
  place-items: center;
  width: 1.9em;
  height: 1.9em;
  border: 1px solid rgb(140 160 255 / 0.3);
  border-radius: 50%;
  color: var(--muted);
}

.guide [aria-selected="true"] span { color: white; border-color: white; }
.guide [role="tab"] .met { color: #1a1400; background: var(--chord); }

.next {
  display: inline-flex;
  align-items: center;
  gap: 0.3em;
  margin-top: 0.3em;
  padding: 0.3em 0.9em;
  border-radius: 1em;
  color: #1a1400;
  background: var(--chord);
}

.finish { margin: 0.5em 0; padding: 0; list-style: none; font-size: 0.9em; font-variant-numeric: tabular-nums; }
.finish li { display: flex; gap: 0.8em; line-height: 1.3; }
.finish .track { position: relative; flex: 1; }
.finish .window { position: absolute; inset-block: 0; background: rgb(255 255 255 / 0.16); }
.finish .bar { position: absolute; inset-block: 36%; border-radius: 1em; background: #a8873a; }
.finish.tied .window { background: rgb(108 245 164 / 0.35); }
.finish.tied .bar { background: var(--chord); }

/* The panel keeps to the sky in front of the knee. --unit is one of the world's, unzoomed. */
.watch {
  --unit: min(100vw / 1720, 100vh / 1020);
  position: fixed;
  top: min(50% - 148 * var(--unit), 100% - 20em - 64px);
  right: 8px;
  box-sizing: border-box;
  width: clamp(16em, 50vw - 568 * var(--unit) - 8px, 32em);
  display: grid;
  grid-template: "next close" "verdict verdict" "chart chart" / 1fr auto;
  gap: 0.3em 0.5em;
  padding: 0.6em 0.8em;
  font-size: clamp(10px, 16 * var(--unit), 18px);
  user-select: none;
}

.verdict { grid-area: verdict; display: grid; align-items: center; min-height: 2.6em; margin: 0; line-height: 1.3; font-weight: 600; }
.watch .close { grid-area: close; display: grid; place-items: center; min-width: 2.2em; padding: 0; color: var(--muted); }
.watch .close:hover { color: var(--ink); }

.next-pulse {
  grid-area: next;
  place-self: center start;
  display: flex;
  align-items: center;
  gap: 0.4em;
  padding: 0.3em 0.8em;
  border-radius: 1em;
  background: rgb(110 150 255 / 0.24);
}

.next-pulse svg { width: 1.1em; height: 1.1em; }
.next-pulse.waiting { color: #1a1400; background: var(--chord); }

.chart { grid-area: chart; display: grid; grid-template-rows: auto 0.9em auto 2em auto 2em auto 4.2em auto; font-size: 0.82em; line-height: 1.3; color: var(--muted); }
.chart svg { width: 100%; height: 100%; overflow: visible; background: rgb(140 160 255 / 0.07); }
.chart path { fill: none; stroke: currentColor; stroke-width: 1.5; vector-effect: non-scaling-stroke; }
.chart .grid, .chart .zero { color: rgb(140 160 255 / 0.25); stroke-width: 1; }
.chart .firings { color: var(--chord); }
.chart .exciting { color: var(--touch); stroke-width: 4.5; stroke-linecap: round; }
.chart .blocking { color: var(--blocker); stroke-width: 3.5; }
.chart .charge { color: var(--ink); }
.chart .threshold { color: var(--stroke); stroke-width: 1; stroke-dasharray: 4 3; }
.chart .key { display: flex; justify-content: space-between; padding-bottom: 0.15em; white-space: nowrap; }
.chart .scale { position: relative; height: 1.3em; }
.chart .scale span { position: absolute; translate: -50%; white-space: nowrap; }

/* The toolbar takes two rows. */
@media (max-width: 940px) {
  #crosshair-keys { bottom: 144px; }
}

@media (pointer: coarse) {
  .guide .keys { display: none; }
}

@media (orientation: portrait) {
  .guide { inset: 12px 16px auto; width: auto; font-size: clamp(13px, 2.2vw, 18px); }

  .watch {
    inset: auto 8px var(--toolbar-room, 142px);
    width: auto;
    max-width: 40em;
    margin: auto;
    grid-template: "chart chart chart" "verdict next close" / 1fr auto auto;
    font-size: clamp(12px, 1.8vw, 18px);
  }

  main:has(.watch) #crosshair-keys { bottom: calc(50% + 30vw); }
  .chart { grid-template: 1.1em 2em 2em 4em auto / 6.6em 1fr; gap: 2px 0.6em; align-items: center; padding-right: 0.5em; }
  .chart .key { flex-direction: column; white-space: normal; }
  .chart .scale { grid-column: 2; }
}

@media (max-width: 620px), (max-height: 560px) {
  :root { --toolbar-room: 122px; }
  .toolbar { bottom: 6px; }
  .toolbar button { min-width: 0; padding: 4px 7px 2px; font-size: 10px; }
}

@media (max-width: 380px) {
  .toolbar button { padding-inline: 4px; }
}

/* On a small phone held sideways, there's room for just one row of buttons under the back leg. */
@media (orientation: landscape) and (max-width: 740px) and (max-height: 560px) {
  .toolbar > div, .toolbar button { flex: auto; }
  .toolbar button { padding-inline: 1px; }
  #crosshair-keys { bottom: 60px; }
}

/* The guide has to fit between the record's labels and that row. */
@media (orientation: landscape) and (max-height: 440px) {
  .guide { top: calc(50% - min(17.7vw, 29.8vh)); line-height: 1.25; }
  .guide h1 { font-size: 1.4em; }
  .guide [role="tablist"] { margin-block: 0.5em; }
  .next { position: absolute; top: 2.2em; right: 0; margin: 0; }
  .next svg { width: 1.3em; height: 1.3em; }
}
