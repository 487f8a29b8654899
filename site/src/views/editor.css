form { max-width: none; }
.delete { margin-inline-end: auto; }

/* On a short screen, Save stays in sight while the fields scroll. */
footer { position: sticky; bottom: -1.5rem; margin-bottom: -1.5rem; padding-bottom: 1.25rem; background: var(--popover); }
