.ranges { display: grid; grid-template-columns: repeat(auto-fill, minmax(8.5rem, 1fr)); gap: 0.75rem 1rem; }
.ends { display: flex; gap: 0.35rem; align-items: center; }
.ends input { flex: 1; width: 0; min-width: 0; }
