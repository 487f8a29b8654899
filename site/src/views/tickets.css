/* The dashes are a line of basting stitches. */
.ticket { --gap: 0.4rem; outline: 1.5px dashed color-mix(in oklab, var(--primary) 45%, transparent); outline-offset: -7px; }
.ticket > * { margin: 0; }
h3 small { font-weight: 400; }
.stitch { display: flex; gap: 0.5em; align-items: center; }
.fills { padding: 0; font-size: 0.85rem; list-style: none; }
.warnings { margin: 0; padding: 0; list-style: none; }
