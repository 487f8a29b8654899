@import "stet/look";

/* Rosa mexicano. */
@palette { color: #c8156e; gray: warm }

:root { --font-heading: "Iowan Old Style", "Palatino Linotype", Palatino, Georgia, "Liberation Serif", serif; }

h1 { font-size: 2rem; }
h2 { font-family: var(--font-heading); font-size: 1.4rem; }
.brand { font-family: var(--font-heading); font-size: 1.3rem; }
article.stack > * { margin-bottom: 0; }
:root:has(:modal) { overflow: hidden; }
dialog.roomy { width: min(42rem, 100vw - 2rem); max-width: none; }
.tools { --gap: 0; }
.halves { --column-width: 22rem; --gap: 2.5rem; align-items: start; }
.halves > * { --gap: 0.875rem; }
.list > li small { white-space: normal; }
.fields { display: grid; grid-template-columns: repeat(auto-fit, minmax(6.5rem, 1fr)); gap: 0.75rem; }
.fields input { width: 100%; min-width: 0; }
.field { display: grid; gap: 0.3rem; }
.wraps td { white-space: normal; }

/* A long dialog's buttons, and any refusal, stay in sight while the rest scrolls. */
footer.in-sight { position: sticky; bottom: -1.5rem; flex-wrap: wrap; margin-bottom: -1.5rem; padding: 0.75rem 0 1.25rem; background: var(--popover); }
footer.in-sight > p { flex-basis: 100%; max-width: none; margin: 0; }

@media print {
  .screen-only, .shell > header, [role="tablist"] { display: none !important; }

  /* Below full columns, this would come out as a blank page. */
  .shell > main { padding-bottom: 0; }
}
