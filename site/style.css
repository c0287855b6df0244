@import "stet/look";
@palette { color: #45c4e0; gray: cool }

:root { --font-size: 14px; --ink: #dfe8f5; --faint: #93a3bf; --rule: #1d2742; --deep: #080d1c; }

body, main { margin: 0; color: var(--ink); background: var(--deep); }
main { display: grid; grid-template-columns: minmax(0, 1fr) 21.5rem; height: 100dvh; }

/* The ocean */

.stage { position: relative; overflow: hidden; user-select: none; }
canvas { position: absolute; inset: 0; width: 100%; height: 100%; touch-action: none; }
canvas.cursor-grab { cursor: grab; }
canvas.cursor-grabbing { cursor: grabbing; }
.no-gpu { position: absolute; inset: 45% 2rem auto; text-align: center; }
.depth, .band-label { position: absolute; pointer-events: none; white-space: nowrap; }
.depth { left: 0; translate: 0 -50%; font-size: 0.75rem; color: #e6f0ffcc; padding-right: 0.4rem; border-radius: 0 1rem 1rem 0; background: #080d1c80; }
.depth::before { content: ""; display: inline-block; width: 0.6rem; margin-right: 0.3rem; border-top: 1px solid; vertical-align: middle; }
.band-label { margin: 0; padding: 0.3rem 0.6rem; border: 1px solid #e6c78c66; border-radius: 0.4rem; background: #080d1ce6; }

/* The panel */

aside { padding: 1rem 1.25rem; overflow-y: auto; border-left: 1px solid var(--rule); font-variant-numeric: tabular-nums; }
aside p { margin: 0.35rem 0 0; color: var(--faint); }
aside b { color: var(--ink); font-weight: 600; }
aside > section { margin-top: 0.8rem; padding-top: 0.8rem; border-top: 1px solid var(--rule); }
aside header { display: flex; align-items: center; justify-content: space-between; gap: 0.5rem; }
h1 { font: 400 1.75rem/1.15 Georgia, serif; color: #fff3d6; }
aside h2 { margin: 0; font-size: 0.95rem; }

/* Scrolling to the button brings the lines under it into sight too. */
.rewind { margin-left: auto; scroll-margin-bottom: 4rem; }

/* Rewind's reason lies over the caption, which keeps its room so that nothing moves. */
aside .caption { display: grid; min-height: 2lh; color: #ffe2a6; }
.caption span { grid-area: 1 / 1; }
.unseen { visibility: hidden; }

.controls { display: grid; grid-template-columns: auto minmax(0, 1fr) 7.6rem; align-items: center; gap: 0.3rem 0.7rem; }
.controls input[type="range"] { width: 100%; }
aside select { min-height: 0; padding-block: 0.1rem; background-color: var(--deep); border-color: var(--rule); }
.controls span { color: var(--faint); white-space: nowrap; }

.kind-copepod { --kind: #4fd8f2; }
.kind-sea_butterfly { --kind: #ad94ff; }
.kind-krill { --kind: #ff6f94; }
.kinds { display: flex; gap: 0.35rem; margin-top: 0.45rem; }
.kinds button { flex: auto; background: none; border-color: var(--rule); }
.kinds button[aria-pressed="true"] { border-color: var(--kind); background: var(--rule); }
.kinds button::before { content: ""; width: 0.55rem; height: 0.55rem; border-radius: 50%; background: var(--kind); }
aside .animal-choice { min-height: 3lh; }
.animal-choice b { white-space: nowrap; }
.track { display: block; width: 100%; margin-top: 0.3rem; border-radius: 0.3rem; background: #0d1530; fill: var(--kind); }
.track rect { fill: #16355c; shape-rendering: crispEdges; }
.track .meal { fill: #ffc95c; }
.track text { fill: var(--faint); font-size: 5px; text-anchor: end; }

.ledger { display: block; margin: 0.35rem 0 0; }
.ledger div { display: grid; grid-template-columns: 4.6rem 1fr 7.6rem; align-items: center; }
.ledger dd { margin: 0; }
.ledger .units { grid-column: 3; text-align: right; }
.ledger div:last-child { margin-top: 0.2rem; padding-top: 0.2rem; border-top: 1px dashed var(--rule); font-weight: 600; }
.bar { height: 0.45rem; border-radius: 1rem; background: var(--rule); overflow: hidden; }
.bar span { display: block; height: 100%; }

/* The table gets the height that the words leave, so that it has the only scroll bar. */
.seabed-record { display: flex; flex-direction: column; width: min(21.5rem, 100vw); padding: 1rem; background: var(--deep); }
.seabed-record > * { margin-block: 0 0.6rem; }
.seabed-record::backdrop { background: none; backdrop-filter: none; }
.seabed-record :is(table, thead, tbody, tr, th, td) { background: var(--deep); border-color: var(--rule); box-shadow: none; }

/* The columns share the width that there is, and none gets less than its words need. */
.seabed-record table { table-layout: auto; min-width: 0; }
.seabed-record :is(th, td) { width: auto; padding-inline: 6px; }
.seabed-record td { white-space: normal; overflow-wrap: normal; }
.seabed-record th:first-child { width: 24%; }
.seabed-record th:last-child { width: 30%; }
.sample { display: inline-block; width: 1.6rem; margin-left: 0.5rem; vertical-align: middle; }

/* In a short window the words would leave no room, so they scroll away with the rows. */
@media (max-height: 32rem) {
  .seabed-record { display: block; scroll-padding-top: 4rem; }
  .seabed-record .data-table { overflow: visible; }
  .seabed-record th { top: -1rem; }
  .seabed-record :is(tr, td) { height: auto; }
}

/* The fair test */

.sides { display: grid; grid-template-columns: 1rem minmax(0, 1fr) 4.2rem auto; align-items: center; gap: 0.3rem 0.6rem; margin-top: 0.5rem; }
.sides > div { display: grid; grid-column: 1 / -1; grid-template-columns: subgrid; align-items: center; }
.side-names { color: var(--faint); }
aside .fairness { min-height: 2lh; color: var(--ink); }
aside .unfair { padding-left: 0.5rem; border-left: 3px solid; color: #ffc95c; }
.launch { display: grid; grid-template-columns: repeat(3, 1fr); gap: 0.5rem; margin-top: 0.35rem; }
.test-progress { display: flex; align-items: center; gap: 0.5rem; min-height: 1lh; margin-top: 0.5rem; }
.test-progress p { margin: 0; }
.test-progress progress { flex: 1; min-width: 0; }

/* There's room for the top of a result, so that it's in sight when it arrives. */
.results { min-height: 14rem; margin-top: 0.3rem; }
.results [role="tablist"] { flex: 1; flex-wrap: wrap; row-gap: 0; min-width: 0; }
.results [role="tabpanel"] { padding: 0; }
.results h3 { margin: 0.6rem 0 0; font-size: 1rem; color: #ffe2a6; }
.results .settings { margin-bottom: 0.6rem; }
.results .data-table { --edge: 0px; }
.results :is(table, thead, tbody, tr, th, td) { background: var(--deep); border-color: var(--rule); box-shadow: none; }
.results :is(th, td) { height: auto; padding: 0.3rem 0.2rem; font-size: 0.75rem; white-space: nowrap; }
.results figure { max-width: 30rem; margin: 0.9rem 0 0; }
.results figcaption { display: flex; gap: 0.8rem; font-size: inherit; font-weight: 600; color: var(--ink); }
.piles { display: grid; grid-template-columns: 1fr 1fr; align-items: end; gap: 0.4rem 0.8rem; }
.piles figcaption { grid-column: 1 / -1; }

/* An outline shows where the darkest bands end, and adds nothing to their thickness. */
.band { outline: 1px solid #93a3bf99; outline-offset: -0.5px; }
.depth-chart span { display: flex; align-items: center; gap: 0.3rem; }
.depth-chart > svg { display: block; width: 100%; margin-top: 0.3rem; }
.depth-chart rect { fill: #262c58; }
.depth-chart .rule { stroke: #93a3bf55; }
.depth-chart text { fill: var(--faint); font-size: 11px; text-anchor: middle; }
.depth-chart .meters { text-anchor: end; dominant-baseline: central; }
.side-a, .side-b { fill: none; stroke-width: 2; stroke-linejoin: round; }
.side-a { stroke: #4fd8f2; }
.side-b { stroke: #ffc95c; stroke-dasharray: 4 3; }

/* On a narrow screen, the panel goes under the ocean. */
@media (max-width: 46rem) {
  main { display: block; height: auto; }
  .stage { height: 80dvh; }
  aside { border-left: 0; }
}
