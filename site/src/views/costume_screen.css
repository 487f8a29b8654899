.costumes { display: grid; grid-template-columns: repeat(auto-fill, minmax(min(21rem, 100%), 1fr)); gap: 1rem; }
.costume { display: grid; grid-template-columns: 9.5rem minmax(0, 1fr); overflow: hidden; padding: 0; }
.portrait {
  display: grid;
  align-items: center;
  padding: 0.6rem;
  background: radial-gradient(70% 60% at 50% 60%, #ffb86b40, transparent), linear-gradient(#1d1240, #4a1c5c);
  print-color-adjust: exact;
}

.about { display: flex; flex-direction: column; gap: 0.5rem; padding: 1rem; }
.about > * { margin: 0; }
h2 { font-size: 1.15rem; overflow-wrap: anywhere; }
ul { padding: 0; list-style: none; }
li { display: flex; justify-content: space-between; margin: 0; font-size: 0.88rem; }
.about > button { align-self: start; margin-top: auto; }
