.score {
  display: grid;
  grid-template-columns: 1fr auto;
  align-items: center;
  gap: 0.1rem 0.5rem;
  padding: 0.75rem;
  border-radius: var(--radius);
  background: var(--card);
  color: var(--muted-foreground);
}

.score p { margin: 0 }
.total strong { display: block; color: var(--foreground); font: 2rem / 1.1 var(--font-heading) }
.goals { grid-column: 1 / -1; font-size: 0.8rem }

.score .reef {
  grid-column: 1 / -1;
  margin-top: 0.4rem;
  padding-top: 0.5rem;
  border-top: 1px solid var(--border);
  font-size: 0.875rem;
}

.reef strong { color: var(--foreground); white-space: nowrap }

.stars { display: inline-flex; color: #4b7590 }
.stars span { display: flex; transition: color 0.4s }
.score .stars :global(svg) { width: 1.9rem; height: 1.9rem }
.earned { color: var(--sunlight) }
.earned :global(svg) { fill: currentColor }

.summers { display: flex; align-items: center; gap: 0.75rem }
.summers input { flex: 1; margin: 0 }

.colonies { flex: 0 1 auto; min-height: 6rem; overflow-y: auto }
.colonies :global(td) { padding-block: 0.3rem; line-height: 1.25; white-space: normal }
.colonies small, .size { display: block; color: var(--muted-foreground); font-size: 0.78rem }
.colonies .growth, .size { white-space: nowrap }

@media (orientation: landscape) and (max-width: 48rem) {
  .score .stars :global(svg) { width: 1.25rem; height: 1.25rem }
}

/* This leaves room for the slider above the buttons. */
@media (orientation: portrait) and (max-height: 50rem) {
  .score { gap: 0 0.5rem; padding: 0.3rem 0.5rem; font-size: 0.8rem; line-height: 1.25 }
  .total strong { display: inline; font-size: 1.4rem }
  .score .stars :global(svg) { width: 1.25rem; height: 1.25rem }
  .score .reef { margin-top: 0.2rem; padding-top: 0.2rem; font-size: 0.8rem }
}
