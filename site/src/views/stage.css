.stage {
  overflow: hidden;
  border-radius: var(--radius);
  color: #fdf3e7;
  background:
    radial-gradient(70% 80% at 50% 75%, #ffb86b40, transparent),
    linear-gradient(#1d1240, #4a1c5c);
}

/* Papel picado: each flag is cut out of its color by a mask. */
.garland { display: flex; gap: 0.6%; padding-inline: 0.6%; }
.garland span {
  flex: 1;
  aspect-ratio: 1;
  background: #e9338f;
  mask: url(/flag.svg) center / 100% 100%;
  opacity: 0.9;
}
.garland span:nth-child(5n + 2) { background: #f7c51e; }
.garland span:nth-child(5n + 3) { background: #12b0b8; }
.garland span:nth-child(5n + 4) { background: #f47b20; }
.garland span:nth-child(5n) { background: #a96fe8; }

.line {
  display: flex;
  flex-wrap: wrap;
  align-items: end;
  justify-content: center;
  min-height: 14rem;
  padding-top: 0.75rem;
}

figure { flex: 1 1 5.25rem; min-width: 0; margin: 0; background: linear-gradient(#8a5230, #53301d) bottom / 100% 3.9rem no-repeat; }
figure :global(.figure) { max-width: 8.25rem; margin-inline: auto; }

figcaption {
  height: 2.9rem;
  padding: 0.3rem 0.25rem;
  overflow: hidden;
  font-size: 0.78rem;
  line-height: 1.25;
  text-align: center;
}

p { align-self: center; }
