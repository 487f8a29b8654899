.legend { display: flex; flex-wrap: wrap; gap: 0.25rem 1rem; max-width: none; font-size: 0.8rem; }
.legend span { display: flex; gap: 0.3em; align-items: center; }
.legend span:first-child { flex: 1 1 20rem; }

.cast { margin: 0; padding: 0; list-style: none; }
li { display: flex; flex-wrap: wrap; gap: 0.375rem 0.75rem; align-items: center; margin: 0; padding-block: 0.45rem; border-top: 1px solid var(--border); }
.who { display: grid; width: 9.5rem; line-height: 1.3; overflow-wrap: anywhere; }
.pieces { display: flex; flex: 1 1 18rem; flex-wrap: wrap; gap: 0.375rem; }

.piece { gap: 0.4em; padding-inline: 0.6em; font-size: 0.83rem; font-weight: 400; }
.piece.open { border: 1px dashed var(--destructive); color: var(--destructive); background: none; box-shadow: none; }
.piece.pinned:not(.open) { border-color: var(--primary); }
.mark { color: var(--muted-foreground); }
.pin { color: var(--primary-text); fill: currentColor; }

/* On a phone the pieces have a line of their own, and Swap with… stays beside the name. */
@media (max-width: 42rem) {
  .who { flex: 1; }
  .pieces { flex-basis: 100%; order: 1; }
}
