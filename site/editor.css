/* ## The form, and its verdict */

form:has(> .editor) { max-width: none }
.editor { display: grid; gap: 1.25rem; grid-template-columns: minmax(0, 1fr); align-items: start }

@media (min-width: 60rem) {
  .editor { grid-template-columns: 27rem minmax(0, 1fr) }
}

.fits { --tone: light-dark(#1d6b45, #7fd6a6) }
.too-much { --tone: light-dark(#b02a21, #ff9a90) }
.unusable { --tone: light-dark(#82560a, #f0c36b) }

.verdict { display: grid; gap: .5rem; justify-items: start; padding: .85rem 1rem; border-radius: var(--radius); background: color-mix(in srgb, var(--tone) 10%, var(--card)) }
.verdict > strong { color: var(--tone) }
.verdict button { background: var(--card); box-shadow: 0 0 0 1px var(--tone) }
.verdict + .verdict { margin-top: .75rem }
#verdict:empty { display: none }
.reason-note { display: flex; flex-wrap: wrap; gap: .5rem; margin-top: .5rem }
.reason-note p { flex-basis: 100%; margin: 0 }
.reason-note, .listed-reason { overflow-wrap: anywhere }
#late-approval { margin-top: .5rem; font-size: .875rem }

.overloads { display: grid; gap: .4rem; margin: 0; padding: 0; list-style: none; font-size: .875rem }
.overloads.nights { width: 100%; grid-template-columns: repeat(auto-fill, minmax(10rem, 1fr)) }
.overloads small { display: block; overflow-wrap: anywhere }
.overloads b { display: block; font-weight: 600 }

/* ## An assignment's nights */

.night-list { display: grid; gap: .75rem; grid-template-columns: repeat(auto-fill, minmax(6rem, 1fr)); font-size: .85rem }
.night-list > * { display: grid; gap: .15rem; align-content: start }
.night-list > * > span { color: var(--muted-foreground) }
.night-list input { min-width: 0 }

/* ## The calendar of due dates */

.months { display: grid; gap: 1.25rem; grid-template-columns: repeat(auto-fill, minmax(12rem, 1fr)); align-items: start }
.month { display: grid; grid-template-columns: repeat(7, 1fr); gap: 2px; text-align: center; font-size: .8rem; line-height: 1.85rem }
.month h3 { grid-column: 1 / -1; margin: 0; text-align: start; font-size: .9rem }
.month small, .month .closed { color: var(--muted-foreground) }
.month button { display: block; padding: 0; font: inherit; font-weight: 600; text-align: center; border-radius: 5px; color: var(--tone); background: color-mix(in srgb, var(--tone) 14%, var(--card)) }
.month .too-much { text-decoration: line-through }
.month button:hover { outline: 1.5px solid var(--tone) }
.month button[aria-pressed=true] { color: var(--card); background: var(--tone) }

/* ## Requests */

.own-requests { display: grid; gap: 1rem; grid-template-columns: repeat(auto-fill, minmax(min(24rem, 100%), 1fr)); align-items: start; margin-bottom: 1.5rem }
.own-requests > .editor { grid-column: 1 / -1 }
.request-summary { display: grid; gap: .4rem; overflow-wrap: anywhere }
.request-summary > *, .request-summary h3 { margin: 0 }
.request-summary blockquote { padding: 0; font-style: italic }

/* The border is dashed, since this work is only pencilled in. */
.also-waiting { padding: .7rem 1rem; border: 1px dashed var(--muted-foreground); border-radius: var(--radius); font-size: .875rem; overflow-wrap: anywhere }
.also-waiting h4 { margin: 0 0 .4rem; font: inherit; font-weight: 600 }
.also-waiting ul { display: grid; gap: .2rem; margin: 0; padding: 0; list-style: none }
