.notice { display: flex; flex-wrap: wrap; gap: 0.5rem 1rem; align-items: center; max-width: none; padding-block: 0.5rem; }
.notice span { flex: 1 1 14rem; }
.stack { --gap: 0.5rem; }
