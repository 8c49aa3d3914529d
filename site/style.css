@import "stet/look";

@palette { color: #2f4f9e; gray: warm }

:root { --radius: 0.6rem }

/* The frame */
.account { display: flex; align-items: center; gap: 0.5rem; color: inherit; text-decoration: none }
main > :is(.stats, figure) { margin-block: 1.5rem }
main > .alert { max-width: none }
h1 .badge { letter-spacing: normal }
.doorway > hgroup {
  display: grid;
  justify-items: center;
  margin-block: 8vh 1rem;
  text-align: center;
}
.doorway-brand {
  display: flex;
  justify-content: center;
  align-items: center;
  gap: 0.5rem;
  font-size: 1.6rem;
  font-weight: 700;
  color: var(--primary-text);
}

/* Signing in */
.sign-in { width: 100%; max-width: 24rem; margin-inline: auto }
.signed-out { visibility: hidden }
.sign-in-again { width: 26rem; border: 0; background: none; box-shadow: none }
.sign-in-again[open] { display: grid; gap: 1rem }
.sign-in-again > .row { order: -1 }
.sign-in-again::backdrop { background: var(--background) }

/* Forms */
.short-form { max-width: 36rem }
.field-row {
  display: grid;
  grid-template-columns: repeat(auto-fit, minmax(9rem, 1fr));
  gap: 0.75rem;
  align-items: start;
}

/* A label that wrapped would push its box down, so each field is as wide as its label. */
.long-labels { display: flex; flex-wrap: wrap }
.long-labels > * { flex: 1; min-width: min-content }
.long-labels label { grid-template-columns: 1fr; gap: 0.375rem; white-space: nowrap }

/* A heading among wrapped fields is spaced as one directly in its form is. */
form > .stack > h2 { margin-block-end: -0.5rem }

input[role=combobox] { width: 100% }
label[for] { margin-block-end: 0.375rem }
footer > .aside { margin-inline-end: auto }
.pasted {
  min-height: 10rem;
  max-height: 40vh;
  font-family: ui-monospace, monospace;
  white-space: pre;
}
.names { max-width: none; max-height: 10rem; overflow: auto }
input.big { height: 3.5rem; font-size: 1.75rem; font-weight: 600; text-align: center }
form .segmented { display: flex; width: 100% }
form .segmented > button { flex: 1 }
.choices { display: grid; grid-template-columns: 1fr 1fr; gap: 0.5rem }
.choices label {
  padding: 0.6rem 0.75rem;
  border: 1px solid var(--border);
  border-radius: var(--radius);
}
.choices label:has(:checked) { border-color: var(--primary); background: var(--selected) }

/* Items and entries */
.item-link { color: inherit; font-weight: 600; text-decoration: none }
.item-link:hover { text-decoration: underline }
.events small { white-space: normal }
.struck { color: var(--muted-foreground); text-decoration: line-through }

/* This dialog can be drawn from a table's cell, whose styles it would inherit. */
dialog.recount { text-align: start; white-space: normal }

/* Tables */
.two-lines { display: grid; line-height: 1.35 }
.two-lines small { color: var(--muted-foreground); font-weight: 400 }
.status-cell { justify-items: start; gap: 0.125rem; max-width: 13rem }
.decision-cell { display: flex; gap: 0.25rem }

@media (48rem < width < 64rem) {
  .decision-cell { flex-direction: column-reverse }
}
