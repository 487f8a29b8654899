.notice { display: flex; flex-wrap: wrap; gap: 0.5rem 1rem; align-items: center; max-width: none; margin-bottom: 1.5rem; padding-block: 0.5rem; }
.notice.sample { background: light-dark(#fdf0cf, #33290f); }
.notice span { flex: 1 1 14rem; }
.stack { --gap: 0.5rem; }
.stack > :global(button) { justify-content: start; width: 100%; }
