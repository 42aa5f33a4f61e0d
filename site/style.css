@import "stet/look";
@import "./charts.css";
@import "./editor.css";

@palette { color: #4b48b8; gray: warm }

:root {
  --font-heading: "Iowan Old Style", Charter, "Bitstream Charter", Georgia, serif;
  --over: #c8372d;
}

/* A whole term needs more width than the look gives a page. */
.shell > main { max-width: 88rem }

@media (min-width: 60rem) {
  .shell > header { padding-inline: max(2.5rem, 50% - 41.5rem) }
}

@media (max-width: 70rem) {
  .account-link .wide-only { display: none }
}

.columns { align-items: start }
.list > li { flex-wrap: nowrap }
.list small { white-space: normal }
.card.stack { gap: 1rem }
.card.stack > :is(h2, header), .card.stack > header > h2 { margin-block: 0 }
.weekdays { column-gap: 1.25rem }
nav .badge { color: white; background: var(--over); border-radius: 1rem }
.account-link { display: flex; align-items: center; gap: .5rem; color: inherit; text-decoration: none }

/* The subjects' colors. None is red, which is kept for nights that are over the limit. */
.color-0 { --subject: #5b7fdb }
.color-1 { --subject: #e2a336 }
.color-2 { --subject: #3aa68b }
.color-3 { --subject: #a974d4 }
.color-4 { --subject: #62bde0 }
.color-5 { --subject: #96b84a }
.color-6 { --subject: #e592bd }
.color-7 { --subject: #a67c58 }
.color-8 { --subject: #7c8aa0 }
.color-9 { --subject: #2f7f96 }
.color-10 { --subject: #cfc25a }
.color-11 { --subject: #aaa6f0 }

.subject { display: inline-flex; align-items: center; gap: .4em }
.subject::before { content: ""; flex: none; width: .7em; height: .7em; border-radius: .2em; background: var(--subject) }

.fields { display: grid; gap: 1rem; grid-template-columns: repeat(auto-fit, minmax(9rem, 1fr)) }
.labeled { display: grid; gap: .375rem; align-content: start }
.term-form { max-width: 48rem }
.break-fields { display: grid; grid-template-columns: 1fr auto; gap: .5rem; align-items: end }

.sign-in { width: 100%; max-width: 24rem; margin-inline: auto }
:not(dialog) > .sign-in { width: calc(100% - 2rem); margin-top: 12vh }
.emblem { width: 2.5rem; height: 2.5rem; color: var(--primary-text) }
.signed-out { visibility: hidden }
.sign-in-again { width: 26rem; border: 0; background: none; box-shadow: none }
.sign-in-again[open] { display: grid; gap: 1rem }
.sign-in-again > .row { order: -1 }
.sign-in-again::backdrop { background: var(--background) }
fieldset[name=code] { display: contents }
