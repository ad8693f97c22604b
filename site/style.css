@import "stet/look";

@palette { color: #0f6b78; gray: warm }

:root {
  --font-heading: "Iowan Old Style", "Palatino Linotype", Palatino, Charter, "Liberation Serif", serif;
  --paper: light-dark(#f6f3ec, #100e0c);
  --known: light-dark(#0f6b78, #62c3cf);
  --new: light-dark(#bf4416, #ff9666);
  --rough: light-dark(#8f6200, #e6b84d);
}

html, body { background: var(--paper) }
h1 { font-size: clamp(2rem, 5vw, 2.6rem); line-height: 1.15 }
h2 { margin: 0; font-family: var(--font-heading); font-size: 1.35rem }
figure, p { margin: 0 }

/* The frame */

.page { max-width: 80rem; margin-inline: auto; padding: 1.5rem clamp(0.75rem, 3vw, 2rem) 3rem }
.masthead { display: flex; flex-wrap: wrap; gap: 1rem; align-items: end; justify-content: space-between; margin-bottom: 1.25rem }
.masthead i { font-family: var(--font-heading); font-size: 1.2em; color: var(--known) }
main { display: grid; grid-template: auto 1fr / 21.5rem minmax(0, 1fr); gap: 1rem; align-items: start }
.inputs, .results { display: grid; grid-template-columns: minmax(0, 1fr); gap: 1rem }
.results { grid-row: span 2 }

.method { display: grid; gap: 0.9rem; padding: 0.75rem 1.25rem }
.method h3 { margin: 0 0 0.15rem }
.method p { color: var(--muted-foreground) }

@media (max-width: 68rem) {
  main { grid-template: none / minmax(0, 1fr) }

  /* A refusal belongs right under the counts, and the prices beside the budget. */
  .inputs, .results { display: contents }
  .rates, .comparison, .method { order: 1 }
}

/* Fields */

.field { display: grid; gap: 0.25rem; align-content: start }
.field input { width: 100%; min-width: 0; text-align: end; font-variant-numeric: tabular-nums }
.field .problem { grid-column: 1 / -1 }
.field .problem:empty { position: absolute }
.pair { display: grid; grid-template-columns: 1fr 1fr; gap: 0.75rem }

.ways { display: flex; gap: 1.25rem; margin: 0; padding: 0; border: 0 }

.rare-counts { display: grid; gap: 0.25rem; margin: 0; padding: 0; border: 0 }
.rare-counts .field { grid-template-columns: 4rem 7rem 1fr; column-gap: 0.6rem; align-items: center }
.rare-counts.by_recording .field { grid-template-columns: 6rem 7rem 1fr }
.rare-counts label { font-weight: normal }
.rare-counts .bar { min-width: 1px; height: 0.9rem; border-radius: 0 3px 3px 0; background: var(--known) }
.rare-counts .field:first-of-type .bar { background: var(--new) }

/* The chance of a new word */

.next-word { display: grid; grid-template-columns: repeat(auto-fit, minmax(min(18rem, 100%), 1fr)); gap: 1rem 2rem; align-items: center }
.headline { font: bold 3.25rem / 1.2 var(--font-heading); color: var(--new) }
.hundred-words { display: flex; flex-wrap: wrap; gap: 7px 4px; margin-bottom: 0.6rem }
.hundred-words span { height: 7px; border-radius: 4px; background: color-mix(in srgb, var(--known) 24%, transparent) }
.hundred-words .new { background: var(--new) }
.next-word figcaption strong { color: var(--new) }

.no-estimate { display: grid; gap: 0.5rem; justify-items: center; padding-block: 4rem; text-align: center }
.no-estimate svg { width: 2rem; height: 2rem; color: var(--known) }
.no-estimate.refused svg { color: var(--destructive) }
.no-estimate p { max-width: 30rem }

/* The goal */

.goal { --gap: 0.75rem }
.goal-controls { display: grid; grid-template-columns: 8rem minmax(0, 1fr); gap: 1.25rem; align-items: start }
.goal-controls .field input { font-weight: bold }

.goal-slider { display: grid; grid-template-columns: 1fr 1fr; align-items: center; margin-top: 1.1rem }
.goal-slider small:last-child { text-align: end }
.goal-slider :is(.track, input) { grid-area: 1 / 1 / 2 / 3 }
.goal-slider input { appearance: none; width: 100%; height: 1.5rem; min-height: 0; margin: 0; padding: 0; border: 0; background: none; cursor: pointer }
.goal-slider input::-webkit-slider-runnable-track { height: 22px; background: none }
.goal-slider input::-moz-range-track { background: none }
.goal-slider input::-webkit-slider-thumb { appearance: none; width: 22px; height: 22px; margin: 0; border: 5px solid var(--new); border-radius: 50%; background: var(--card); box-shadow: none }
.goal-slider input::-moz-range-thumb { width: 12px; height: 12px; border: 5px solid var(--new); border-radius: 50%; background: var(--card); box-shadow: none }

/* The margin is half a thumb, so that the colors change under the thumb's center. */
.track { display: flex; height: 8px; margin-inline: 11px; border-radius: 4px; overflow: hidden }
.track .firm { background: var(--known) }
.track .rough { background: #dba83a }
.track .distant { background: repeating-linear-gradient(90deg, var(--muted-foreground) 0 2px, transparent 2px 6px); opacity: 0.5 }

/* The height is held, so that the table below stays still while the goal slides. */
.answer { display: grid; gap: 0.7rem; align-content: start; justify-items: start; min-height: 10.75rem }
:is(.answer, .grant) .badge { margin-inline-end: 0.3rem; font-size: 0.85rem }
#assumption, #grant-assumption { padding-inline-start: 0.75rem; border-inline-start: 2px solid var(--rough) }
.figures { display: flex; flex-wrap: wrap; gap: 0.5rem 1rem; width: 100%; margin: 0 }
.figures div { flex: 1 0 auto; min-width: 7.5rem; padding-inline-start: 0.75rem; border-inline-start: 2px solid var(--border) }
.figures dt { color: var(--muted-foreground) }
.figures dd { margin: 0; font: bold clamp(1.35rem, 3vw, 1.85rem) / 1.2 var(--font-heading) }

.comparison tr:has([aria-pressed="true"]) { --row-background: color-mix(in srgb, var(--new) 8%, var(--card)) }
.comparison .badge { height: auto; white-space: normal }
.comparison tbody button { min-width: 4.25rem }
.comparison [aria-pressed="true"] { border-color: var(--new); color: var(--new); background: var(--card) }

/* The money to spend */

.grant { --gap: 0.75rem }
.grant .field input { max-width: 12rem; font-weight: bold }

/* Filling in the counts */

.sources { --gap: 0.35rem }
.counter textarea { field-sizing: fixed; height: 6rem }
.counter ul { max-height: 10rem; margin: 0; padding: 0; overflow: auto; overflow-wrap: anywhere }
.counter li { display: flex; gap: 0.5rem; align-items: baseline; justify-content: space-between; margin: 0 }
.counter li button { flex: none }
.counter .warned { display: block; color: var(--rough); overflow-wrap: anywhere }

/* The totals stay in view, however the dialog or its list of files is scrolled. */
.counter footer { position: sticky; bottom: 0; display: grid; grid-template-columns: minmax(0, 1fr); gap: 0.35rem; padding-block: 0.5rem 1rem; border-top: 1px solid var(--border); background: var(--popover) }
dialog:has(> .counter) { width: 38rem; padding-bottom: 0; scroll-padding-bottom: 12rem }

@media (max-width: 32rem) {
  .goal-controls { grid-template-columns: minmax(0, 1fr); gap: 0 }
  .figures div { flex-basis: 45%; min-width: fit-content }
}

@media print {
  .masthead button, .sources, .goal-slider, .comparison header button { display: none }
  .card { break-inside: avoid; print-color-adjust: exact }
}
