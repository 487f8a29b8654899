.program { display: grid; grid-template-columns: 21rem minmax(0, 1fr); gap: 2rem; align-items: start; }
h2 { display: flex; align-items: center; min-height: 2.25rem; }

.order { margin: 0; padding: 0; list-style: none; }
.dance {
  display: flex;
  gap: 0.75rem;
  align-items: center;
  width: 100%;
  padding: 0.5rem 0.625rem;
  border-radius: var(--radius);
  text-align: start;
}
.dance:hover { background: var(--muted); }
.dance[aria-current="true"] { background: color-mix(in oklab, var(--primary) 12%, transparent); }
.dance[aria-current="true"] strong { color: var(--primary-text); }
.starts { min-width: 2.4rem; color: var(--muted-foreground); font-variant-numeric: tabular-nums; text-align: end; }
.what { display: grid; flex: 1; min-width: 0; overflow-wrap: anywhere; }

@media (max-width: 56rem) {
  .program { grid-template-columns: minmax(0, 1fr); }
}
