@import "stet/look";

@palette { color: #2a6bd7 }

:root {
  --paper: rgb(14 52 112);
  --panel: rgb(10 40 92 / 0.9);
  --ink: #f0f8ff;
  --faint-ink: #a9c6ee;
  --rule: 1px solid #7189b0;
  --gold: #ffd35c;
  --label-size: clamp(0.625rem, 2vw, 0.8rem);
  --radius: 0px;
  --font-sans: ui-monospace, Menlo, Consolas, "DejaVu Sans Mono", monospace;
  --font-heading: var(--font-sans);
}

body { background: var(--paper); }
main { position: fixed; inset: 0; overflow: hidden; color: var(--ink); outline: none; }

main > canvas {
  position: absolute;
  inset: 0;
  width: 100%;
  height: 100%;
  cursor: crosshair;
  touch-action: none;
}

/* Clicks go through the panels to the map, unless they land on a button. */
.title-block, .desk { position: absolute; pointer-events: none; user-select: none; }

h1, h2, .title-block dt, .field-note strong { text-transform: uppercase; letter-spacing: 0.12em; }

.title-block { top: 1rem; left: 1rem; border: var(--rule); background: var(--panel); }

.title-block h1 {
  display: flex;
  justify-content: space-between;
  align-items: baseline;
  gap: 1rem;
  margin: 0;
  padding: 0.5rem 0.65rem;
  font-size: 0.9rem;
}

.title-block small, .title-block dt { color: var(--faint-ink); font-size: 0.6rem; font-weight: 400; }
.title-block dl { display: grid; grid-template-columns: repeat(3, auto); gap: 0; margin: 0 0 0 -1px; }
.title-block dl div { padding: 0.3rem 0.65rem; border-top: var(--rule); border-left: var(--rule); }
.title-block dd { margin: 0; font-size: 0.9rem; white-space: nowrap; }

.desk {
  inset: auto 1rem 1rem;
  display: flex;
  justify-content: space-between;
  align-items: end;
  gap: 0.5rem 1rem;
}

.field-note {
  display: grid;
  gap: 0.15rem;
  max-width: 27rem;
  margin: 0;
  padding: 0.6rem 0.8rem;
  border: var(--rule);
  background: var(--panel);
}

.field-note strong { color: var(--gold); font-size: 0.75rem; }
.field-note .as-typed { text-transform: none; }
.field-note span { font: italic 1.1rem/1.3 Georgia, "Liberation Serif", serif; }
.field-note small { color: var(--faint-ink); font-size: 0.75rem; }

.toolbar { display: flex; gap: 0.4rem; }

button {
  min-height: 2.75rem;
  border: var(--rule);
  background: var(--panel);
  color: var(--ink);
  white-space: nowrap;
  pointer-events: auto;
}

button:hover { background: #1d4d9c; }
button:is([aria-pressed="true"], [aria-selected="true"]) { background: var(--ink); color: var(--paper); }
button.urgent { padding-inline: 2rem; background: var(--gold); color: var(--paper); font-weight: 700; }
button[aria-disabled="true"] { background: var(--panel); color: #6480ad; opacity: 1; }
button svg { color: inherit; }

kbd { border-color: currentColor; background: none; color: inherit; opacity: 0.75; }

dialog p { color: inherit; }
dialog { border: var(--rule); background: var(--paper); color: var(--ink); }

/* Otherwise a small screen would scroll past the manual, to the button that has the focus. */
dialog footer { position: sticky; bottom: 0; background: var(--paper); box-shadow: 0 0.75rem 0 1.25rem var(--paper); }

.field-book, .enlargement { width: calc(100vw - 1rem); max-height: calc(100dvh - 1rem); padding: 1rem; }
.field-book { max-width: 64rem; margin-block: 0.5rem auto; }
.field-book header { display: flex; justify-content: space-between; align-items: center; gap: 1rem; }
.field-book h2 { margin: 0; }
.field-book em { color: var(--gold); font-style: normal; }
.field-book canvas { display: block; width: 100%; aspect-ratio: 34 / 19; }
.field-book canvas[aria-busy="true"] { opacity: 0.5; cursor: progress; }

.plates, .gazetteer {
  display: grid;
  grid-template-columns: repeat(auto-fill, minmax(min(18rem, 100%), 1fr));
  gap: 0.75rem;
  margin: 0;
  padding: 0;
  list-style: none;
}

.field-book li { margin: 0; }
.plates button { display: grid; grid-template-columns: 100%; align-content: start; width: 100%; height: 100%; padding: 0; }
.plates .caption { padding: 0.5rem; }

.caption { display: flex; flex-wrap: wrap; gap: 0.1rem 0.7rem; font-size: 0.75rem; }
.caption mark { padding: 0 0.3rem; background: var(--gold); color: var(--paper); font-weight: 700; }

.field-book [role="tablist"] { gap: 0.4rem; }
.field-book [role="tab"] { padding-inline: 1rem; }
.field-book [role="tabpanel"] > p { margin-block: 0 0.75rem; }

.key-map { position: relative; max-width: 46rem; margin-inline: auto; border: var(--rule); }
.key-map b, .key-map .mite { position: absolute; translate: -50% -50%; }

.key-map b, .gazetteer b {
  display: grid;
  place-content: center;
  width: 1.65em;
  height: 1.65em;
  border: var(--rule);
  border-radius: 50%;
  background: var(--paper);
  font-size: var(--label-size);
}

b.found { border-color: var(--ink); background: var(--ink); color: var(--paper); }
.mite { width: 0.65rem; height: 0.65rem; border: 1px solid #4a1410; border-radius: 50%; background: #ff6b57; }

/* The dot lies beneath the labels, and grows to show all round the one that it's under. */
.mite.under-label { width: 2.6em; height: 2.6em; font-size: var(--label-size); }

.gazetteer { margin-top: 1rem; }

.gazetteer li {
  display: grid;
  grid-template-columns: auto 1fr auto;
  align-content: start;
  column-gap: 0.5rem;
  padding: 0.5rem;
  background: var(--panel);
}

.gazetteer span { grid-column: 2; font: italic 1rem/1.3 Georgia, "Liberation Serif", serif; }
.gazetteer button { grid-area: 1 / 3 / 3; align-self: start; padding-inline: 0.5rem; font-size: 0.75rem; }

/* It's near the top, clear of a phone's keyboard. */
.name-box { margin-block: min(4rem, 4dvh) auto; }
.name-box h3 { margin: 0; }
.name-box input { border: var(--rule); background: var(--panel); color: var(--ink); font-size: 1rem; }
.name-box small { color: var(--faint-ink); }
.name-box [role="alert"] { margin: 0; color: var(--gold); }
.name-box footer { position: static; box-shadow: none; }

.enlargement { margin: auto; max-width: none; height: 100%; grid-template-rows: minmax(0, 1fr) auto auto; gap: 0.5rem; }
.enlargement[open] { display: grid; }
.enlargement > * { margin: 0; }
.enlargement canvas { width: min(100vw - 3.25rem, (100dvh - 9rem) * 34 / 19); }

@media (max-width: 50rem) {
  .desk { inset: auto 0.5rem 0.5rem; flex-direction: column; align-items: stretch; }
  .field-note { max-width: none; }
  .field-note span { font-size: 1rem; }
  .toolbar button { flex: auto; padding-inline: 0.4rem; }
  .toolbar kbd { display: none; }
}

/* Where room is short, a button's words go beneath its icon. */
@media (50rem < width < 66rem) {
  .toolbar .reading { flex-direction: column; gap: 0; padding: 0.2rem 0.4rem; font-size: 0.7rem; }
}

/* On a phone on its side, the note goes beside the buttons and leaves the middle to the mite. */
@media (max-height: 30rem) and (34rem < width < 66rem) {
  .desk { inset: auto 0.5rem 0.5rem; flex-direction: row; align-items: end; gap: 0.5rem; }
  .field-note { max-width: min(27rem, 50% - 3.5rem); padding: 0.4rem 0.5rem; }
  .field-note span { font-size: 0.9rem; }
  .toolbar kbd { display: none; }
}

@media (max-width: 34rem), (max-height: 30rem) and (width < 66rem) {
  .toolbar { gap: 0.25rem; }
  .toolbar button { flex-direction: column; gap: 0; min-width: 2.5rem; padding: 0.2rem; font-size: 0.7rem; }
}

@media (max-width: 34rem), (max-height: 30rem) {
  .title-block { inset: 0.5rem 0.5rem auto; max-width: 26rem; }
  .title-block dl { grid-template-columns: repeat(6, auto); }
  .title-block dl div { padding: 0.25rem 0.3rem; }
  .title-block dt { font-size: 0.5rem; letter-spacing: 0; white-space: nowrap; }
  .title-block dd { font-size: 0.75rem; }
}
