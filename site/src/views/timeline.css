.timeline { overflow-x: auto; border: 1px solid var(--border); border-radius: var(--radius); background: var(--card); print-color-adjust: exact; }
.lane { display: grid; grid-template-columns: 9rem 1fr; align-items: center; padding-inline-end: 0.75rem; }
.lane + .lane { border-top: 1px solid var(--border); }
.track { position: relative; height: 2.4rem; }
.track > span { position: absolute; }

.tag { position: sticky; left: 0; z-index: 1; display: flex; gap: 0.4em; align-items: center; overflow: hidden; height: 100%; padding-inline: 0.75rem; background: var(--card); font-size: 0.85rem; white-space: nowrap; }

.heads .track { height: 4rem; }
.head { inset-block: 0.5rem 0.3rem; overflow: hidden; padding-inline-start: 0.3rem; border-inline-start: 2px solid var(--border); font-size: 0.72rem; line-height: 1.3; }
.head small { display: block; color: var(--muted-foreground); font-size: inherit; }

.turn { inset-block: 0.45rem; overflow: hidden; padding-inline: 0.2rem; border-radius: 0.35rem; background: light-dark(#3d2470, #6a4bb0); color: #fff; font-size: 0.78rem; line-height: 1.5rem; text-align: center; text-overflow: ellipsis; white-space: nowrap; }
.turn.missed { outline: 1.5px dashed var(--destructive); outline-offset: -1.5px; background: var(--card); color: var(--destructive); }

.link-line { top: 50%; display: flex; align-items: center; justify-content: center; height: 0; border-top: 2px solid #12a0a8; }
.link-line small { padding-inline: 0.35rem; background: var(--card); color: var(--muted-foreground); font-size: 0.75rem; }
