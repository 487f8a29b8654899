.refusal { display: grid; gap: 0.25rem; overflow-wrap: anywhere; }
.refusal p { margin: 0; }
