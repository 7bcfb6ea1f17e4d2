@import "stet/look";

@palette { color: #9c1c3a; gray: warm }

:root {
  --radius: 8px;
  --font-card: "Iowan Old Style", "Palatino Linotype", Palatino, Georgia, "Liberation Serif",
    "Noto Serif Devanagari", "Kohinoor Devanagari", "Nirmala UI", serif;
  --font-heading: var(--font-card);
}

/* The card stocks. Anything that stands for a card takes its colors from one of these. */
.paper-ivory { --paper: #fbf3df; --ink: #43281c; --heading: #9c1c3a; --foil: #b8892f; }
.paper-turmeric { --paper: #f5c542; --ink: #422404; --heading: #8a2508; --foil: #9a5210; }
.paper-henna { --paper: #2f5130; --ink: #f8f2dc; --heading: #f3d37f; --foil: #d5b25c; }
.paper-peacock { --paper: #0c5563; --ink: #f2f6ea; --heading: #f3d37f; --foil: #d5b25c; }
.paper-vermilion { --paper: #961b24; --ink: #fff2df; --heading: #f9dc8f; --foil: #e0b85e; }
.paper-indigo { --paper: #262a5e; --ink: #f3efe4; --heading: #f3d37f; --foil: #d5b25c; }
.paper-rose { --paper: #f7d3d4; --ink: #4b1c29; --heading: #9c1c3a; --foil: #b0703f; }

.swatch {
  display: inline-block;
  flex: none;
  width: 1rem;
  height: 1.35rem;
  border-radius: 2px;
  background: var(--paper);
  outline: 1px solid var(--foil);
  outline-offset: -3px;
  box-shadow: 0 0 1px #0008;
  print-color-adjust: exact;
}

.alert { max-width: none; }
.order-menu { --gap: 0.5rem; white-space: normal; }
.order-menu button { width: 100%; }
.sample-notice { padding: 0.5rem 0.5rem 0.5rem 1rem; border-radius: var(--radius); background: #f5c54230; }

.with-swatch { display: flex; gap: 0.5rem; align-items: center; }
.stats dt { min-height: 1.35rem; }
.as-typed { white-space: pre-line; }
.households h2 { margin: 0 auto 0 0; font-family: var(--font-heading); font-size: 1.3rem; }
.invitation small { white-space: nowrap; }
.cautions { display: grid; gap: 0.4rem; }
.cautions:not(:has(p)) { display: none; }
textarea.names { min-height: 6rem; max-height: 14rem; }

.event-list { margin-block: 1rem 1.5rem; }
.event-list li:has([aria-current="true"]) { border-color: var(--primary); box-shadow: 0 0 0 1px var(--primary); }
.event-button { display: flex; gap: 0.5rem; align-items: center; font-weight: 600; }

/* A form, with its cards beside it. */
.workbench { display: grid; grid-template-columns: minmax(0, 1fr) minmax(0, 1fr); gap: 2rem; align-items: start; }
.fields { display: grid; grid-template-columns: minmax(0, 1fr); gap: 1.1rem; }

.fields h2 { margin-bottom: 0; font-family: var(--font-heading); font-size: 1.3rem; }
.fields > :is(h2, hgroup):not(:first-child) { margin-top: 1rem; }
.host { position: relative; }
.host > button { position: absolute; top: 0.5rem; right: 0.5rem; }
.next-step { margin-top: 2rem; }

.preview {
  position: sticky;
  top: 4.5rem;
  display: grid;
  grid-template-columns: 1fr 1fr;
  gap: 1rem;
  padding: 1.25rem;
  border-radius: 14px;
  background: #b8892f24;
}

.preview figure { display: grid; grid-template-rows: 1fr auto; gap: 0.75rem; margin: 0; }
.preview figcaption { display: flex; flex-wrap: wrap; gap: 0.25rem 0.5rem; justify-content: space-between; align-items: center; margin: 0; color: var(--foreground); }

.twin { display: grid; grid-template-columns: minmax(0, 1fr) minmax(0, 1fr); gap: 0.35rem 0.6rem; outline: none; }
.twin > :not(textarea) { grid-column: 1 / -1; }
.twin textarea { width: 100%; min-height: 0; resize: none; }
.twin-label { display: flex; flex-wrap: wrap; gap: 0 0.5rem; align-items: baseline; }
.offers { display: flex; flex-wrap: wrap; gap: 0.4rem; }
.offers:not(:has(button)) { display: none; }
.offers button { height: auto; white-space: normal; }

.remark { display: flex; gap: 0.4rem; margin: 0; font-size: 0.85rem; line-height: 1.4; }
.remark svg { flex: none; margin-top: 0.15em; }

.choices { display: flex; flex-flow: row wrap; gap: 0.5rem 1rem; }
.choices legend { font-weight: 600; }
.choices label { align-items: center; }
.choices input.stock { margin-block: 0; width: 1.4rem; height: 1.4rem; appearance: none; border: 1px solid var(--foil); border-radius: 50%; background: var(--paper); }
.choices input.stock:checked { box-shadow: 0 0 0 2px var(--background), 0 0 0 4px var(--foreground); }

.tally { min-width: 12rem; font-weight: 600; }

.gallery { display: grid; grid-template-columns: repeat(auto-fill, minmax(min(12.5rem, 45%), 1fr)); gap: 1.75rem 1.25rem; }
.proof { display: grid; grid-template: 1fr auto auto / minmax(0, 1fr); gap: 0.3rem; align-items: stretch; transition: translate 0.15s; }
.proof:hover { translate: 0 -3px; }
.proof strong { margin-top: 0.4rem; }
.proof .badge { justify-self: start; }

dialog.proof-dialog { width: min(58rem, 100vw - 1rem); max-width: none; }
.proof-layout { display: grid; grid-template-columns: repeat(auto-fit, minmax(min(19rem, 100%), 1fr)); gap: 2rem; outline: none; }
.proof-layout > .face { align-self: start; }
.proof-layout h2 { font-family: var(--font-heading); font-size: 1.6rem; }
.proof-turns { margin-top: auto; }
.changes { padding: 0.5rem; border: 1px solid var(--border); border-radius: var(--radius); font-size: 0.85rem; }

.import-dialog h3, .import-dialog .note { margin: 0; }
dialog.import-dialog { width: min(58rem, 100vw - 1rem); max-width: none; }
textarea.cells { min-height: 4rem; max-height: 8rem; white-space: pre; }
.meanings { display: grid; grid-template-columns: repeat(auto-fill, minmax(8.5rem, 1fr)); gap: 0.75rem; align-items: end; }

.spares { display: grid; grid-template-columns: repeat(auto-fit, minmax(12rem, 1fr)); gap: 1rem 2rem; }
input.printed { width: 6rem; text-align: inherit; font-variant-numeric: tabular-nums; }

@media (max-width: 60rem) {
  .workbench { grid-template-columns: minmax(0, 1fr); }
  .preview { position: static; }
}

/* On a tablet the steps are still in the top bar, which has no room for their icons. */
@media (48rem <= width <= 60rem) {
  .shell nav svg { display: none; }
}

@media (max-width: 34rem) {
  .twin, .preview { grid-template-columns: minmax(0, 1fr); }
}

@media screen {
  .cautions { max-height: 14rem; overflow-y: auto; }
  .paper-proof, .paper-only { display: none; }
}

@media print {
  .screen-only, .shell > header { display: none; }
  .paper-proof { width: 5in; margin-inline: auto; break-inside: avoid; }
  .paper-proof .face { margin-block: 1rem; }
}
