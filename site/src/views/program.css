.program { display: grid; grid-template-columns: 21rem minmax(0, 1fr); gap: 2rem; align-items: start; }
h2 { display: flex; align-items: center; min-height: 2.25rem; }

.order { gap: 0.375rem; }
.order :global(li) { gap: 0; padding-block: 0; padding-inline-end: 0; }
.order :global(li:has([aria-current="true"])) {
  border-color: var(--primary);
  background: color-mix(in oklab, var(--primary) 8%, var(--card));
}

.dance {
  display: flex;
  flex: 1;
  gap: 0.75rem;
  align-items: center;
  width: auto;
  min-width: 0;
  padding: 0.45rem 0.625rem 0.45rem 0;
  background: none;
  text-align: start;
}
.dance:is(:hover, [aria-current="true"]) strong { color: var(--primary-text); }
.starts { min-width: 2.4rem; color: var(--muted-foreground); font-variant-numeric: tabular-nums; text-align: end; }
.what { display: grid; flex: 1; min-width: 0; overflow-wrap: anywhere; }
#dance { scroll-margin-top: 1rem; }

@media (max-width: 56rem) {
  .program { grid-template-columns: minmax(0, 1fr); }
}
