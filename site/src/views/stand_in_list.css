.segmented { justify-self: start; }
.stand-ins { max-height: 17rem; margin: 0; overflow-y: auto; }
.stand-in { flex-wrap: wrap; row-gap: 0.35rem; }
.stand-in > div { display: grid; flex: 1 1 16rem; gap: 0.1rem; min-width: 0; }
.stand-in .row { --gap: 0.15rem 0.45rem; flex-wrap: wrap; }
p { margin: 0; }
.old-pins { justify-self: start; height: auto; margin-top: 0.2rem; white-space: normal; }
