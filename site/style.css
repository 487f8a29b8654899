@import "stet/look";

/* Rosa mexicano. */
@palette { color: #c8156e; gray: warm }

:root { --font-heading: "Iowan Old Style", "Palatino Linotype", Palatino, Georgia, "Liberation Serif", serif; }

h1 { font-size: 2rem; }
h2 { font-family: var(--font-heading); font-size: 1.4rem; }
.brand { font-family: var(--font-heading); font-size: 1.3rem; }
article.stack > * { margin-bottom: 0; }
:root:has(:modal) { overflow: hidden; }
dialog.roomy { width: min(42rem, 100vw - 2rem); max-width: none; }
.tools { --gap: 0; }
.halves { --column-width: 22rem; --gap: 2.5rem; align-items: start; }
.halves > * { --gap: 0.875rem; }
.list > li small { white-space: normal; }
.fields { display: grid; grid-template-columns: repeat(auto-fit, minmax(6.5rem, 1fr)); gap: 0.75rem; }
.fields input { width: 100%; min-width: 0; }
.field { display: grid; gap: 0.3rem; }
.wraps td { white-space: normal; }

@media print {
  .screen-only, .shell > header, [role="tablist"] { display: none !important; }
}
