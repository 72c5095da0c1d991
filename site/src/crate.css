.crate {
  display: grid;
  grid-template-columns: repeat(5, 1fr);
  gap: 0.375rem;
}

.crate button {
  display: grid;
  justify-items: center;
  gap: 0;
  min-width: 0;
  padding: 0 0 0.2rem;
  border: 2px solid transparent;
  border-radius: var(--radius);
  background: var(--card);
  color: var(--muted-foreground);
  line-height: 1;
}

.crate button:hover:enabled { background: var(--accent) }

.crate button[aria-pressed="true"] {
  border-color: var(--sunlight);
  background: var(--accent);
  color: var(--foreground);
}

.crate button:disabled { opacity: 1; background: none; border-color: var(--card) }
.crate button:disabled :global(.portrait) { opacity: 0.35 }
.crate :global(.portrait) { width: 2.75rem }

.preferences {
  display: grid;
  grid-template-columns: 4.25rem 1fr;
  align-items: center;
  gap: 0.25rem 0.75rem;
  padding: 0.5rem 0.75rem 0.75rem;
  border-radius: var(--radius);
  background: var(--card);
}

.preferences :global(.portrait) { width: 100% }
.preferences h3 { margin: 0; font-size: 1.25rem }
.likes, .motion { margin: 0; color: var(--muted-foreground) }
.likes span { display: block }
.likes :global(svg) { display: inline; margin-left: 0.3em; vertical-align: -0.15em }
.likes strong { color: var(--sunlight) }

/* Two lines are kept for this, so that the controls below don't jump. */
.motion { grid-column: 1 / -1; min-height: 2lh; font-size: 0.85rem }
.motion strong { color: var(--foreground) }

@media (orientation: portrait), (max-height: 30rem) {
  .crate {
    grid-auto-flow: column;
    grid-template-columns: none;
    grid-auto-columns: minmax(0, 1fr);
    gap: 2px;
  }
  .crate button { border-width: 1px; border-radius: 6px }
  .crate small { font-size: 0.6rem }
  .crate :global(.portrait) { width: min(100%, 2.75rem) }
  .preferences { grid-template-columns: 2.75rem 1fr; gap: 0 0.5rem; padding-block: 0.3rem }
  .preferences h3 { font-size: 1rem }
  .preferences .likes span { display: inline }
}

/* Beside the sea on a small phone, the panel is too narrow for the tiles to go in one row. */
@media (orientation: landscape) and (max-width: 48rem) {
  .crate { grid-auto-flow: row; grid-template-columns: repeat(5, minmax(0, 1fr)); gap: 2px }
  .crate :global(.portrait) { width: 1.75rem }
}
