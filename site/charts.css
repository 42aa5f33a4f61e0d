/* ## The timeline, whose lanes share their columns and scroll together */

.timeline { --label-width: 11.5rem; display: grid; gap: 2px; overflow-x: auto; padding-bottom: .25rem }
.lane { display: flex; min-width: min-content }
.lane-label {
  position: sticky; left: 0; z-index: 2;
  flex: none; width: var(--label-width); padding-right: .75rem;
  display: grid; align-content: center;
  background: var(--card); font-size: .85rem; line-height: 1.25;
}
.lane-label > * { overflow: hidden; text-overflow: ellipsis; white-space: nowrap }
.lane-label small { color: var(--muted-foreground); font-size: .75rem }
.lane-cells { position: relative; flex: 1; display: flex; gap: 1px; font-size: .66rem; font-variant-numeric: tabular-nums }
.lane-cells > * { flex: 1; width: 1.1rem; min-width: 1.1rem; padding: 0; text-align: center; font-size: inherit }
.lane-cells > .starts-week:not(:first-child) { margin-left: 5px }

.axis .lane-cells > * { position: relative; padding-top: 1.3rem; color: var(--muted-foreground) }
.axis .week { position: absolute; top: 0; left: 0; white-space: nowrap; font-size: .75rem; font-weight: 600; color: var(--foreground); background: var(--card) }
.axis .weekday { display: block; border-radius: 1rem }
.axis .today .weekday { background: var(--primary); color: var(--primary-foreground); font-weight: 700 }

@media (max-width: 40rem) {
  .timeline { --label-width: 7rem }
}

/* ## The heat map */

.heat-free { --heat: var(--muted) }
.heat-light { --heat: light-dark(#e2e2f8, #2e2d52) }
.heat-busy { --heat: light-dark(#b6b5ee, #47459a) }
.heat-full { --heat: light-dark(#f8d489, #7d5a12) }
.heat-over { --heat: var(--over) }

.heat { height: 2.4rem; border-radius: 3px; background: var(--heat); letter-spacing: -.03em }
.heat.heat-over { color: white; font-weight: 700 }
.heat:hover { outline: 2px solid var(--foreground); outline-offset: -1px }

.legend, .subjects { display: flex; flex-wrap: wrap; gap: .15rem .9rem; font-size: .8rem; color: var(--muted-foreground) }
.legend > *::before { content: ""; display: inline-block; width: .8em; height: .8em; margin-right: .4em; border-radius: .2em; background: var(--heat) }

.timeline, .legend, .subject { print-color-adjust: exact }
