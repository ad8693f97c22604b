@import "stet/look";

@palette { color: #0f6b78; gray: warm }

:root {
  --font-heading: "Iowan Old Style", "Palatino Linotype", Palatino, Charter, "Liberation Serif", serif;
  --paper: light-dark(#f6f3ec, #131615);
  --known: light-dark(#0f6b78, #62c3cf);
  --new: light-dark(#bf4416, #ff9666);
  --rough: light-dark(#8f6200, #e6b84d);
}

html, body { background: var(--paper) }
h1 { font-size: clamp(2rem, 5vw, 2.6rem); line-height: 1.15 }
h2 { font-family: var(--font-heading); font-size: 1.35rem }
figure, p { margin: 0 }

/* The frame */

.page { max-width: 80rem; margin-inline: auto; padding: 1.5rem clamp(0.75rem, 3vw, 2rem) 3rem }
.masthead { display: flex; flex-wrap: wrap; gap: 1rem; align-items: end; justify-content: space-between; margin-bottom: 1.25rem }
.masthead i { font-family: var(--font-heading); font-size: 1.2em; color: var(--known) }
main { display: grid; grid-template-columns: 21.5rem minmax(0, 1fr); gap: 1rem; align-items: start }
.inputs, .results { display: grid; grid-template-columns: minmax(0, 1fr); gap: 1rem }

@media (max-width: 58rem) {
  main { grid-template-columns: minmax(0, 1fr) }
}

/* Fields */

.field { display: grid; gap: 0.25rem; align-content: start }
.field input { width: 100%; min-width: 0; text-align: end; font-variant-numeric: tabular-nums }
.field .problem { grid-column: 1 / -1 }
.field .problem:empty { position: absolute }
.pair { display: grid; grid-template-columns: 1fr 1fr; gap: 0.75rem }

.rare-counts { display: grid; gap: 0.25rem; margin: 0; padding: 0; border: 0 }
.rare-counts .field { grid-template-columns: 4rem 7rem 1fr; column-gap: 0.6rem; align-items: center }
.rare-counts label { font-weight: normal }
.rare-counts .bar { min-width: 1px; height: 0.9rem; border-radius: 0 3px 3px 0; background: var(--known) }
.rare-counts .field:first-of-type .bar { background: var(--new) }

/* The chance of a new word */

.next-word { display: grid; grid-template-columns: repeat(auto-fit, minmax(min(18rem, 100%), 1fr)); gap: 1rem 2rem; align-items: center }
.headline { font: bold 3.25rem / 1.2 var(--font-heading); color: var(--new) }
.hundred-words { display: flex; flex-wrap: wrap; gap: 7px 4px; margin-bottom: 0.6rem }
.hundred-words span { height: 7px; border-radius: 4px; background: color-mix(in srgb, var(--known) 24%, transparent) }
.hundred-words .new { background: var(--new) }
.next-word figcaption strong { color: var(--new) }

.no-estimate { display: grid; gap: 0.5rem; justify-items: center; padding-block: 4rem; text-align: center }
.no-estimate svg { width: 2rem; height: 2rem; color: var(--known) }
.no-estimate.refused svg { color: var(--destructive) }
.no-estimate p { max-width: 30rem }
