/* The room below is a margin, since whatever scrolls behind Toss would show in any padding. */
.panel {
  display: flex;
  flex-direction: column;
  gap: 0.75rem;
  margin-bottom: 0.75rem;
  padding: 0 1rem;
  overflow-y: auto;
  outline: none;
}

/* A slider that gets the focus is scrolled clear of Toss. */
.panel:has(:global(.sliders)) { scroll-padding-bottom: 3.5rem }

h2 { margin: 0; font: 500 1.4rem / 1.2 var(--font-heading) }
p { margin: 0 }

hgroup {
  display: flex;
  flex-wrap: wrap;
  align-items: baseline;
  justify-content: space-between;
  gap: 0 0.5rem;
}

.visit { color: var(--muted-foreground); font-size: 0.85rem; line-height: 1.2 }
.prompt { padding: 1rem 0; font: 1.15rem / 1.4 var(--font-heading) }
:global(:is(.offer, .no-offer)) ~ .prompt { padding: 0 }

footer {
  display: flex;
  flex-wrap: wrap;
  align-items: center;
  gap: 0.5rem;
  min-height: 2rem;
  flex: none;
  margin-top: auto;
  padding-bottom: 0.25rem;
}

.tally { margin-right: auto; color: var(--muted-foreground) }
.choices button { flex: 1 }

.legend {
  display: grid;
  gap: 0.35rem;
  margin: 0.25rem 0 0;
  padding: 0;
  color: var(--muted-foreground);
  font-size: 0.85rem;
}
.legend li {
  display: grid;
  grid-template-columns: 1.9rem 1fr;
  align-items: center;
  gap: 0.6rem;
  margin: 0;
}
.gold {
  border-radius: 50%;
  background: var(--sunlight);
  color: #3b2a00;
  font-weight: 700;
  line-height: 1.9rem;
  text-align: center;
}
.band, .murk { height: 1.4rem; border-radius: 3px }
.band { background: linear-gradient(#1a97b8 22%, #58cbd2 22% 78%, #1a97b8 78%) }
.murk { background: linear-gradient(#1a97b8 30%, #42684d 30%) }
.plinth { height: 0.6rem; border-radius: 50%; background: #fffaf0; box-shadow: 0 3px #9fb4b8 }
.dome { height: 1rem; border: 1.5px dashed #c8fff5; border-bottom: 0; border-radius: 1rem 1rem 0 0 }

/* With room for it beneath Toss, Grow now stays in view when an offer pushes the legend down. */
@media (orientation: landscape) and (min-width: 53rem) and (min-height: 46rem) {
  .progress {
    position: sticky;
    bottom: 0;
    background: var(--background);
    box-shadow: 0 -0.4rem 0.35rem var(--background);
  }
}

@media (orientation: portrait) {
  .panel { gap: 0.5rem; margin-bottom: 0.5rem; padding-top: 0.5rem }
  h2 { font-size: 1.1rem }

  /* The report is taller than a phone's panel, so its buttons keep to one row that stays in view. */
  .choices {
    position: sticky;
    bottom: 0;
    z-index: 2;
    flex-wrap: nowrap;
    align-items: stretch;
    gap: 0.35rem;
    padding: 0;
    background: var(--background);
    box-shadow: 0 -0.15rem 0.2rem 0.15rem var(--background);
  }
  .choices button {
    min-height: 2.75rem;
    padding: 0 0.25rem;
    font-size: 0.85rem;
    line-height: 1.1;
    white-space: normal;
  }
}

@media (orientation: landscape) and (max-width: 48rem) {
  .panel { padding-inline: 0.75rem }
}

@media (max-height: 30rem) {
  .panel { gap: 0.35rem; margin-bottom: 0.35rem }
  h2 { font-size: 1rem }
}
