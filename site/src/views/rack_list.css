.racks { columns: 19rem; gap: 1rem; margin-top: 1rem; }
.rack { margin-bottom: 1rem; break-inside: avoid; overflow-wrap: anywhere; }
h2 { margin: 0; font-size: 1.2rem; }
h3 { margin: 0 0 0.15rem; font-size: 0.92rem; }
ul, li, p { margin: 0; padding: 0; list-style: none; }
.occasion { margin-bottom: 0.6rem; font-size: 0.85rem; }
.moves { display: grid; gap: 0.5rem; margin-top: 1rem; overflow-wrap: anywhere; }

/* Each tag hangs from a rail by a short hook. */
.rail { display: flex; flex-wrap: wrap; gap: 0.3rem 0; }
.rail li { position: relative; display: flex; gap: 0.3em; align-items: center; padding: 0.55rem 0.4rem 0; border-top: 3px solid var(--border); font-size: 0.78rem; font-weight: 600; }
.rail li::before { content: ""; position: absolute; top: 0; left: calc(0.4rem + 0.425em - 1px); height: 0.75rem; border-left: 2px solid var(--border); }

.entrance { display: grid; grid-template-columns: 3.75rem 1fr; gap: 0.85rem; align-items: start; margin-top: 0.9rem; }
.portrait { padding: 0.3rem 0.2rem; border-radius: var(--radius); background: #3a1a55; print-color-adjust: exact; }
.items, .rushed { font-size: 0.85rem; line-height: 1.45; }
.flaws { display: block; padding-inline-start: 0.6em; border-inline-start: 2px solid; }
.pass { display: block; padding-inline-start: 0.6em; border-inline-start: 2px solid #12a0a8; color: var(--muted-foreground); }

@media print {
  /* Balancing the last page would make columns that are too short for a whole dance. */
  .racks { columns: 2; column-fill: auto; }
  .portrait { background: #ddd6e4; }
  .entrance { break-inside: avoid; }

  /* A table's header is printed again in each column that the table goes on in. */
  .rack { display: table; width: 100%; }
  .heading { display: table-header-group; break-inside: avoid; }
}
