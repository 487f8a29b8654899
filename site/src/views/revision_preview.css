.preview { --gap: 0.85rem; outline: none; overflow-wrap: anywhere; }
h3 { margin: 0 0 0.15rem; font-size: 0.95rem; }
ul, li { margin: 0; padding: 0; list-style: none; }
