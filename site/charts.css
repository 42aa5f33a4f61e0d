/* ## The timeline, whose lanes share their columns and scroll together */

.timeline { --label-width: 11.5rem; display: grid; gap: 2px; overflow-x: auto; padding-bottom: .25rem }
.lane { display: flex; min-width: min-content }
.lane-label {
  position: sticky; left: 0; z-index: 2;
  flex: none; width: var(--label-width); padding-right: .75rem;
  display: grid; align-content: center;
  background: var(--card); font-size: .85rem; line-height: 1.25; overflow-wrap: anywhere;
}
.lane-label small { color: var(--muted-foreground); font-size: .75rem }
.lane-cells { position: relative; flex: 1; display: flex; gap: 1px; font-size: .66rem; font-variant-numeric: tabular-nums }
.lane-cells > * { flex: 1; width: 1.25rem; min-width: 1.25rem; padding: 0; text-align: center; font-size: inherit }
.lane-cells > .starts-week:not(:first-child) { margin-left: 5px }

.axis .lane-cells > * { position: relative; padding-top: 1.3rem; color: var(--muted-foreground) }
.axis .week { position: absolute; top: 0; left: 0; white-space: nowrap; font-size: .75rem; font-weight: 600; color: var(--foreground); background: var(--card) }
.axis .weekday { display: block; border-radius: 1rem }
.axis .today .weekday { background: var(--primary); color: var(--primary-foreground); font-weight: 700 }

/* The hint sticks to the edge of what's in view, and slides under a cover at the lanes' end. So it
   shows just while there's more to scroll to. */
.more { position: relative; display: flex; justify-content: end; font-size: .8rem; font-weight: 600 }
.more > span, .more::after { right: 0; width: 9.5rem }
.more > span { position: sticky; display: flex; align-items: center; gap: .3rem; white-space: nowrap }
.more::after { content: ""; position: absolute; inset-block: 0; background: var(--card) }

@media (max-width: 40rem) {
  .timeline { --label-width: 7.5rem }
}

/* ## The heat map */

.heat-free { --heat: var(--muted) }
.heat-light { --heat: light-dark(#e2e2f8, #2e2d52) }
.heat-busy { --heat: light-dark(#b6b5ee, #47459a) }
.heat-full { --heat: light-dark(#f8d489, #7d5a12) }
.heat-over { --heat: var(--over) }

.heat { height: auto; min-height: 2.4rem; border-radius: 3px; background: var(--heat); letter-spacing: -.03em }
.heat.heat-over { color: white; font-weight: 700 }
.heat:hover { outline: 2px solid var(--foreground); outline-offset: -1px }

.legend, .subjects { display: flex; flex-wrap: wrap; gap: .15rem .9rem; font-size: .8rem; color: var(--muted-foreground) }
.legend > *::before { content: ""; display: inline-block; width: .8em; height: .8em; margin-right: .4em; border-radius: .2em; background: var(--heat) }

/* ## Stacked bars */

.piles .lane-cells { height: var(--pile-height, 12rem); margin-top: 1.2rem; border-bottom: 1px solid var(--border) }
.piles .lane-cells::before { content: ""; position: absolute; inset: auto 0 var(--limit); border-top: 1.5px dashed var(--over); pointer-events: none }
.piles .subjects { display: grid; margin-bottom: .4rem }
.limit-key::before { content: ""; display: inline-block; width: 1.1em; margin-right: .4em; vertical-align: middle; border-top: 1.5px dashed var(--over) }

.pile { display: flex; flex-direction: column-reverse; justify-content: flex-start; align-items: stretch; gap: 0; height: 100%; border-radius: 0 }
.pile:disabled { opacity: 1; cursor: default }
.pile:enabled:hover { background: var(--muted) }
.pile i { flex: none; background: var(--subject); box-shadow: inset 0 1px var(--card) }
.pile b { position: relative; padding-inline: 1px; align-self: center; font-weight: 400; line-height: 1.4; letter-spacing: -.03em; color: var(--muted-foreground); background: var(--card) }
.pile.over b { font-weight: 700; color: var(--destructive) }

/* A preview grays the other work, so that the proposed assignment stands out. */
.preview { --pile-height: 4rem }
.preview .pile i, .others-key { --subject: light-dark(#d3d0ca, #57534e) }
.preview .pile .proposed, .proposed-key { --subject: light-dark(#6a67d0, #8c8ae8) }

/* ## An assignment's share of each night */

.shares { border-top: 1px solid color-mix(in srgb, var(--border) 50%, transparent) }
.shares .lane-label { padding-block: .15rem }
.shares .lane-cells { align-items: center }
.shares .covered { line-height: 1.4rem; background: color-mix(in srgb, var(--subject) 35%, transparent); border-bottom: 3px solid var(--subject) }

.timeline, .legend, .subject { print-color-adjust: exact }
