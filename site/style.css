@import "stet/look";

/* The build works out the other colors from this one, which is red sandstone. */
@palette { color: #a4481c; gray: warm }

:root {
  --font-heading: "Iowan Old Style", "Palatino Linotype", Palatino, Georgia, serif;
  --left-foot: light-dark(#a4481c, #f0a070);
  --right-foot: light-dark(#1f5f6b, #7cc4d0);
  --rock: light-dark(#efe8df, #2b2521);
  --sand: light-dark(#f3d9a0, #54431f);
  --sand-grains: radial-gradient(light-dark(#c99b4580, #c99b4550) 0.7px, transparent 1px) 0 0 / 6px 6px;
  --tape: light-dark(#a89a88, #7d7062);
}

/* Changes to the look */
.columns { --column-width: 21rem; --gap: 2rem }
.columns > .stack { --gap: 0.9rem; align-content: start }
.columns > .stack > h2:not(:first-child) { margin-top: 0.75rem }
[role=tablist] { margin-top: 1.25rem }
[role=tab] .badge { margin-inline-start: 0.4rem }
button.row-link { color: var(--primary-text); font-weight: 600 }

/* Notes and directions have to be read whole, even a long link or a row's second line. */
.directions, td.wrap, .list :is(small, q), .print-dialog small, .dialog-header p { overflow-wrap: anywhere }
td.wrap { min-width: 7rem }
.list small { white-space: normal }
.list q { display: block; font-style: italic }

/* Lists */
.cards { margin: 0; padding: 0; list-style: none }
.gap { display: grid; gap: 0.25rem; padding-block: 0.9rem 0.4rem }
.gap > * { margin: 0 }
.gap > header { row-gap: 0.1rem }
.people > li { align-items: center }

/* On a phone, a row's badge and buttons drop to a line of their own. */
:is(.gap, .past) li { flex-wrap: wrap; align-items: center; justify-content: end; gap: 0.5rem 0.75rem }
:is(.gap, .past) li > div { flex: 1 1 14rem }

/* A page of the review is long, so its buttons stay in view, under the top bar. */
.review-bar { position: sticky; top: 3.25rem; z-index: 1; flex-wrap: nowrap; padding-block: 0.5rem; background: var(--background) }

/* Forms and dialogs */
.name-form { flex-wrap: nowrap; align-items: start }
.name-form > div { flex: 1; min-width: 0 }
.review .name-form { flex: none; width: 15rem }
.print-dialog { width: 34rem }
.dialog-header { --footprint-size: 2.6rem; flex-wrap: nowrap }
.found { padding-top: 1rem; border-top: 1px solid var(--border); color: var(--muted-foreground) }

/* Unsaved lines scroll, so that the button that brings them back stays in view. */
.draft { padding: 0.9rem; border: 1px solid var(--border); border-radius: var(--radius) }
.draft dl { max-height: 9rem; overflow-y: auto; overflow-wrap: anywhere }
.draft dd { margin: 0 }
.draft button { margin: 0.5rem 1rem 0 0 }

/* These radio buttons are large enough to press in the field. */
.choices { display: grid; grid-template-columns: 1fr 1fr; gap: 0.6rem }
.choices label {
  display: flex;
  align-items: center;
  gap: 0.6rem;
  margin: 0;
  padding: 0.7rem 0.8rem;
  border: 1px solid var(--input);
  border-radius: var(--radius);
  cursor: pointer;
}
.choices label:has(:checked) { border-color: var(--primary); background: var(--accent) }
.choices svg { margin-inline-start: auto }

/* A trackway's directions, and its field sheet */
.directions { display: flex; gap: 0.5rem; margin-block: -0.5rem 1.25rem; color: var(--muted-foreground); white-space: pre-line }
.directions > svg { flex: none; margin-top: 0.2em }
td.blank { border-inline-start: 1px solid var(--border) }
@media print { .screen-only, .shell > header { display: none } }

/* Accounts */
.account { max-width: 28rem }
.sign-in { width: 100%; max-width: 24rem; margin-inline: auto }
.signed-out { visibility: hidden }
.sign-in-again { width: 26rem; border: 0; background: none; box-shadow: none }
.sign-in-again[open] { display: grid; gap: 1rem }
.sign-in-again > .row { order: -1 }
.sign-in-again::backdrop { background: var(--background) }
