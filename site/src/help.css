ol {
  display: grid;
  gap: 0.4rem;
  margin: 0 0 1rem;
  padding-left: 1.25rem;
  color: var(--muted-foreground);
}
ol strong { color: var(--foreground) }

.corals {
  display: grid;
  grid-template-columns: repeat(auto-fill, minmax(13.5rem, 1fr));
  gap: 0.5rem;
  padding: 0;
}

.corals li {
  display: flex;
  align-items: center;
  gap: 0.6rem;
  margin: 0;
  padding: 0.5rem;
  border-radius: var(--radius);
  background: var(--background);
}

.corals :global(.portrait) { width: 4rem }
h3 { margin: 0; font-size: 1rem }

@media (min-width: 48rem) {
  .keys { display: grid; grid-template-columns: 1fr 1fr; gap: 0 2rem }
}
