input[type="search"] { width: min(20rem, 100%); }

.piles { display: grid; grid-template-columns: repeat(auto-fill, minmax(min(15.5rem, 100%), 1fr)); gap: 1.25rem; }

/* The piles in a row share their rows, so that their envelopes stand on one line. */
.pile { display: grid; grid-row: span 3; grid-template: subgrid / minmax(0, 1fr); gap: 1rem; margin: 0; }
.pile h2 { font-family: var(--font-heading); font-size: 1.3rem; }
.checklist { display: grid; gap: 0.5rem; align-content: start; }
.checklist :is(small, .address) { display: block; }
.checklist .address { font-size: 0.85em; }

.envelope { align-self: end; font-family: var(--font-card); text-align: center; print-color-adjust: exact; }
.envelope ol { display: flex; flex-direction: column-reverse; margin: 0 0.7rem; padding: 0; list-style: none; }

.envelope li {
  margin: 0;
  padding: 0.55rem 0.75rem 0.3rem;
  border-top: 3px double var(--foil);
  border-radius: 4px 4px 0 0;
  background: var(--paper);
  color: var(--heading);
  font-size: 1.1rem;
  box-shadow: inset 0 -7px 6px -6px #0007, 0 0 1px #0008;
}

.pocket {
  margin: 0;
  padding: 4.1rem 0.5rem 0.9rem;
  border-radius: 2px 2px 8px 8px;
  background:
    radial-gradient(circle at 50% 2.6rem, #f3d37f 0.3rem, #b8892f 0.35rem 0.5rem, #e0b85e 0.55rem 0.85rem, transparent 0.9rem),
    conic-gradient(from -70deg at 50% 2.6rem, #5e0f22 140deg, #861832 140.5deg);
  color: #f9dc8f;
  font-size: 1.1rem;
  box-shadow: 0 8px 16px -10px #000;
}

@media screen {
  .checklist { max-height: 22rem; overflow-y: auto; margin: -4px; padding: 4px; }
}

@media print {
  .piles { display: block; }
  .pile { grid-template: auto auto / 14rem 1fr; margin-bottom: 1rem; break-inside: avoid; }
  .pile hgroup { grid-column: 1 / -1; }
  .envelope { align-self: start; }
}
