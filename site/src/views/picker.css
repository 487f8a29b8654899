.choice > div { display: grid; flex: 1; gap: 0.1rem; }
.name { --gap: 0.45rem; }
.verdict { font-size: 0.85rem; }
