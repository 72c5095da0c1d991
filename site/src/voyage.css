.sites {
  display: grid;
  grid-template-columns: repeat(auto-fill, minmax(13.5rem, 1fr));
  gap: 0.75rem;
}

.site {
  display: grid;
  grid-template-columns: 1fr auto;
  gap: 0.15rem 0.5rem;
  padding: 0.4rem 0.4rem 0.5rem;
  border: 2px solid transparent;
  border-radius: var(--radius);
  background: var(--background);
  text-align: left;
}

.site:hover { background: var(--accent) }
.site[aria-current="true"] { border-color: var(--sunlight) }
.site :global(canvas) {
  grid-column: 1 / -1;
  width: 100%;
  margin-bottom: 0.3rem;
  border-radius: 6px;
}
.site small { grid-column: 1 / -1; color: var(--muted-foreground) }
