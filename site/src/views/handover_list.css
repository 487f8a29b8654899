h2 { margin-top: 0.75rem; }
.times { align-items: end; }
.times p { flex: 1 1 18rem; max-width: none; margin: 0; }
.times input { width: 9rem; }
.too-quick, .rush { display: flex; flex-wrap: wrap; gap: 0.5rem 0.75rem; align-items: center; }
.too-quick > div, .rush > div { flex: 1 1 16rem; }
.too-quick p, .rush p { max-width: none; margin: 0; }
