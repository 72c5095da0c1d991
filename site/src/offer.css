/* These have one height, whatever they say, so that the controls below stay put. */
.offer, .no-offer {
  flex: none;
  height: 2.75rem;
  padding: 0;
  font-size: 0.85rem;
  font-weight: 400;
  line-height: 1.25;
  white-space: nowrap;
}
.offer { display: block; border: 1.5px solid var(--move) }
.no-offer {
  display: grid;
  place-items: center;
  margin: 0;
  border: 1.5px dashed var(--border);
  border-radius: var(--radius);
  color: var(--muted-foreground);
}
.offer b { display: block; color: var(--move) }

@media (orientation: landscape) and (max-width: 48rem) {
  .offer, .no-offer { font-size: min(0.85rem, 2.4vw) }
}
