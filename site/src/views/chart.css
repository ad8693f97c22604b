.chart { display: grid; gap: 0.4rem }
.plot { position: relative; height: 16rem; margin: 0 0.5rem 1.1rem 2.6rem; font-size: 0.8rem; cursor: crosshair; touch-action: pan-y; user-select: none }
.plot svg, .zones { position: absolute; inset: 0; width: 100%; height: 100%; overflow: visible }

.zones { display: flex; color: var(--muted-foreground); text-align: center; line-height: 1.1 }
.zones span { display: grid; place-content: end center; padding-bottom: 0.4rem }
.zones .firm { color: var(--known); background: color-mix(in srgb, var(--known) 9%, transparent) }
.zones .rough { color: var(--rough); background: color-mix(in srgb, #dba83a 13%, transparent) }
.zones .distant { background: repeating-linear-gradient(135deg, var(--border) 0 1px, transparent 1px 7px) }

.x-tick, .y-tick { position: absolute; color: var(--muted-foreground) }
.x-tick { top: 100%; translate: -50% 0.25rem }
.y-tick { inset-inline: 0; height: 1px; background: color-mix(in srgb, var(--foreground) 12%, transparent) }
.y-tick span { position: absolute; right: 100%; translate: -0.5rem -50% }
.x-title { text-align: end }

polyline { fill: none; stroke: var(--known); stroke-width: 3; stroke-linejoin: round; vector-effect: non-scaling-stroke }
polyline.future { stroke: var(--new); stroke-dasharray: 8 4 }
polygon { fill: var(--new); opacity: 0.18 }

.marker { position: absolute; width: 16px; height: 16px; translate: -50% -50%; border: 2px solid var(--card); border-radius: 50%; background: currentColor }
.marker span { position: absolute; right: 40%; bottom: 110%; font-size: 0.9rem; font-weight: bold; white-space: nowrap }
.today { color: var(--known) }
.target { color: var(--new) }
.probe { width: 12px; height: 12px }

/* The goal's label goes on the other side of the curve, so that it never covers today's. */
.target span { inset: 150% auto auto -50% }

#readout { padding: 0.5rem 0.75rem; border-radius: var(--radius); background: var(--paper); font-variant-numeric: tabular-nums }
.legend { display: flex; flex-wrap: wrap; gap: 0.25rem 1.25rem; margin: 0.25rem 0 0; padding: 0; list-style: none; font-size: 0.8rem }
.legend li { display: flex; gap: 0.4rem; align-items: center; margin: 0 }
.legend li::before { content: ""; flex: none; width: 1.3rem; border-top: 3px solid var(--known) }
.legend li.future::before { border-top: 3px dashed var(--new) }
.legend li.band::before { border-top: 10px solid var(--new); opacity: 0.22 }

/* On a phone, the curve would run through this label. */
@media (max-width: 32rem) {
  .zones span:first-child { visibility: hidden }
}
