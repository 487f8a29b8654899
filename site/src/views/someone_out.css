.parts { margin: 1rem 0 0; padding: 0; list-style: none; }
.parts > li { display: grid; gap: 0.5rem; padding: 0.4rem 0; border-top: 1px solid var(--border); outline: none; }
.part { display: flex; gap: 0.5rem; align-items: center; padding: 0.3rem 0; text-align: start; }
.what { flex: 1; min-width: 0; overflow-wrap: anywhere; }
.outcome { color: var(--primary-text); font-weight: 600; text-align: end; }
.held-back p { margin: 0; }
.back { margin-inline-end: auto; }
