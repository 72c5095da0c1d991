.sites {
  display: grid;
  grid-template-columns: repeat(auto-fill, minmax(13.5rem, 1fr));
  gap: 0.75rem;
}

.site {
  display: grid;
  grid-template-rows: 1fr;
  border: 2px solid transparent;
  border-radius: var(--radius);
  background: var(--background);
}

.first-visit {
  display: grid;
  grid-template-columns: 1fr auto;
  align-content: start;
  gap: 0.15rem 0.5rem;
  padding: 0.4rem 0.4rem 0.5rem;
  border-radius: calc(var(--radius) - 2px);
  text-align: left;
}

.first-visit:hover { background: var(--accent) }
.here { border-color: var(--sunlight) }
.site :global(canvas) {
  grid-column: 1 / -1;
  width: 100%;
  margin-bottom: 0.3rem;
  border-radius: 6px;
}
.site small { grid-column: 1 / -1; color: var(--muted-foreground) }

.kept {
  display: flex;
  align-items: center;
  justify-content: space-between;
  gap: 0.5rem;
  margin-inline: 0.4rem;
  padding-block: 0.4rem;
  border-top: 1px solid var(--border);
}

.kept p { margin: 0 }
