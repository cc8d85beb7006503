@import "stet/look";
@palette { color: #b8741a; gray: warm }

:root {
  --ink: #3a2a20;
  --paper: rgb(255 250 238 / 0.9);
  --banana: #ffd83a;
  --craze: #1c5cd0;
  --font-heading: Georgia, "Iowan Old Style", serif;
}

html, body { margin: 0; height: 100%; overflow: hidden; background: #2c6a44; }
main { color: var(--ink); font-size: 13px; line-height: 1.35; }
canvas { position: fixed; inset: 0; width: 100%; height: 100%; touch-action: none; cursor: pointer; }

/* The sight shows that the canvas has the keyboard's focus, so it needs no outline. */
canvas:focus-visible { outline: none; }
.sight {
  position: fixed; z-index: 2; width: 30px; height: 30px; translate: -50% -50%; pointer-events: none;
  border: 3px solid white; border-radius: 50%; box-shadow: 0 0 0 2px var(--ink), inset 0 0 0 2px var(--ink);
}

.panel { background: var(--paper); border-radius: 12px; box-shadow: 0 2px 10px rgb(20 30 50 / 0.25); }
.no-gpu { position: fixed; top: 45%; left: 50%; translate: -50%; padding: 1rem; font-size: 1rem; }
.toasts { --toasts-inset: auto 1rem 6rem auto; }

/* The toolbar lies over the hedge. Only its buttons take taps from the terrace. */
.toolbar {
  position: fixed; inset: 6px 0; z-index: 1; display: flex; flex-direction: column; gap: 3px;
  justify-content: end; align-items: center; pointer-events: none;
}
.hint { margin: 0 8px; padding: 1px 10px; border-radius: 10px; background: rgb(16 44 32 / 0.7); color: white; text-align: center; }
.craze {
  display: flex; gap: 5px; align-items: center; margin: 0; padding: 1px 10px; border-radius: 10px;
  background: var(--craze); color: white; font-weight: 700; font-variant-numeric: tabular-nums;
}
.buttons { display: flex; flex-wrap: wrap; justify-content: center; padding: 3px; margin: 0 6px; pointer-events: auto; }
.buttons button {
  display: grid; justify-items: center; gap: 1px; width: 58px; padding: 4px 0 2px;
  border-radius: 9px; color: inherit; font-size: 11px; cursor: pointer;
}
.buttons button:hover { background: rgb(255 216 58 / 0.35); }
.buttons button[aria-pressed="true"] { background: var(--banana); }
.buttons svg { width: 20px; height: 20px; }
@media (min-width: 760px) { .buttons .apart { margin-left: 16px; } }

/* The key takes the room above the tools. It scrolls only in a window that's too small for it. */
.legend {
  position: relative; width: min(820px, 100vw - 12px); padding: 6px 10px 8px; overflow-y: auto;
  background: rgb(255 250 238); pointer-events: auto;
}
.legend h2 { margin: 0 0 4px; font-size: 15px; }
.legend button { position: absolute; top: 0; right: 0; padding: 7px 10px; cursor: pointer; }
.legend ul {
  display: grid; grid-template-columns: repeat(auto-fit, minmax(235px, 1fr)); gap: 4px 12px;
  margin: 0; padding: 0; list-style: none;
}
.legend li { display: flex; gap: 8px; align-items: center; margin: 0; }
.legend li svg { flex: none; width: 44px; height: 32px; border-radius: 6px; background: #86bb58; }

/* A chart takes the same room, and its drawing shrinks to fit. */
.chart {
  display: grid; grid-template-rows: auto minmax(0, 1fr) auto; gap: 2px 10px;
  width: min(620px, 100vw - 12px); height: 290px; min-height: 0; padding: 4px 10px 6px; outline: none;
  background: rgb(255 250 238); pointer-events: auto;
}
.chart header { grid-column: 1 / -1; display: flex; align-items: center; margin: 0 -10px 0 0; }
.chart h2 { flex: 1; margin: 0; font-size: 15px; }
.chart button { padding: 6px 10px; cursor: pointer; }
.chart .start { padding-block: 4px; border-radius: 9px; background: var(--craze); color: white; font-weight: 700; }
.drawing { position: relative; margin: 7px 12px 20px 36px; }
.drawing > svg { position: absolute; width: 100%; height: 100%; }
.drawing svg { overflow: visible; }
.drawing text { fill: currentColor; font-size: 11px; text-anchor: middle; }
.drawing .price { text-anchor: end; }
.drawing .rule { stroke: rgb(58 42 32 / 0.15); }
.chart circle { fill: var(--gang); stroke: var(--ink); stroke-width: 0.6; }
:is(.drawing, .notes) path { fill: none; stroke: var(--ink); stroke-width: 1.6; }
:is(.drawing, .notes) .worth { stroke: var(--craze); stroke-width: 2; stroke-linecap: square; }
.notes p { margin: 0; font-size: 12px; font-weight: 600; }
.notes ul { display: flex; flex-wrap: wrap; gap: 0 10px; margin: 0; padding: 0; list-style: none; font-size: 11px; }
.notes li { display: flex; gap: 4px; align-items: center; margin: 0; }

.flame { --gang: #f2573a; }
.jacaranda { --gang: #a882f0; }
.cassia { --gang: #f0bc14; }
.dot { display: inline-block; width: 8px; height: 8px; margin-right: 6px; border-radius: 50%; background: var(--gang, var(--craze)); }

/* The news or a card has the top left corner, and leaves the right one for the rates. */
.corner { position: fixed; top: 10px; left: 10px; width: min(370px, 100vw - 340px); padding: 8px 12px; }

.news h1 { margin: 0 0 3px; font-size: 21px; font-weight: 700; }
.news p { margin: 0 0 5px; font-style: italic; }
.news ul { margin: 0; padding: 0; list-style: none; }
.news li { overflow: hidden; white-space: nowrap; text-overflow: ellipsis; animation: arrive 1.2s; }
@keyframes arrive { from { background: var(--banana); } }

.portrait h2 { margin: 0; font-size: 19px; }
.portrait small { font: italic 13px var(--font-sans); }
.portrait button { position: absolute; top: 6px; right: 6px; padding: 4px; cursor: pointer; }
.portrait p { margin: 2px 0 4px; font-weight: 600; }
.portrait ul { margin: 0; padding: 0; list-style: none; }
.portrait li svg { display: inline; width: 14px; height: 14px; margin-right: 5px; vertical-align: -2px; }

.rates { position: fixed; top: 10px; right: 10px; margin: 0; padding: 5px 8px; border: 0; }
.rates summary { padding: 0 4px; font: 700 15px var(--font-heading); }
.rates div, .rates table, .rates tr { margin: 0; border: 0; background: none; }
.rates th, .rates td { height: 18px; padding: 0 5px; border: 0; background: none; color: inherit; font-size: 12px; }
.rates th { font-size: 11px; }
.rates :is(th, td):is(.flame, .jacaranda, .cassia) {
  text-align: center; font-weight: 700; background: color-mix(in srgb, var(--gang) 28%, transparent);
}
.rates td svg { display: inline; width: 14px; height: 14px; margin: 0 5px 0 0; vertical-align: -2px; }
.rates td button { display: block; min-height: 0; padding: 0; color: inherit; font: inherit; text-align: left; text-decoration: underline dotted; cursor: pointer; }
.rates tbody tr:is(:hover, :has([aria-expanded="true"])) { background: rgb(255 216 58 / 0.35); }
.rates p { display: flex; gap: 5px; align-items: center; margin: 2px 5px 0; font-size: 11px; font-style: italic; }
@media (pointer: coarse) and (min-height: 360px) { .rates td { height: 24px; } }

/* In a large window, a chart goes in the sky, between the news and the rates. */
@media (min-width: 1100px) and (min-height: 501px) {
  .chart { position: fixed; top: 10px; left: 390px; right: 360px; width: auto; max-width: 620px; height: 236px; margin-inline: auto; }
}

/* In a window that viewport.stet calls narrow, the rates go below the news, or below a card of any height. */
.narrow .corner { right: 10px; width: auto; z-index: 1; }
.narrow .news :is(p, li:nth-child(n + 3)) { display: none; }
.narrow .rates { top: 94px; max-width: calc(100vw - 20px); }
.narrow .portrait { position: relative; inset: 0; margin: 10px 10px 4px; }
.narrow .portrait + .rates { position: relative; inset: 0; width: fit-content; margin: 0 10px 0 auto; }

/* A small phone, or any that's held sideways, has room for one headline, which may take two lines. */
@media (max-width: 380px), (max-height: 500px) {
  .news h1 { font-size: 16px; }
  .news p, .news li:nth-child(n + 2) { display: none; }
  .news li { min-height: 2lh; white-space: normal; }
  .rates { padding-inline: 2px; }
  .rates th, .rates td { padding: 0 2px; }
  .buttons button { width: auto; min-width: 44px; padding-inline: 3px; }
}

/* A phone that's held sideways has width to spare, and little height. */
@media (min-width: 560px) and (max-height: 500px) {
  .portrait ul { font-size: 12px; line-height: 1.15; }
  .legend ul { gap: 2px 12px; font-size: 12px; }
  .chart { grid-template: auto minmax(0, 1fr) / 1fr 180px; }
  .notes { display: grid; gap: 6px; align-content: center; }
}
