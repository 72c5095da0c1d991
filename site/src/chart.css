/* --meter comes from the stage, and is the length of one meter in the picture. */
ul { margin: 0; padding: 0; list-style: none }

.ruler span, .currents li, .slots li, .conditions, .shared, .forecast, .size-tag {
  position: absolute;
  margin: 0;
  line-height: 1.1;
  white-space: nowrap;
}

.ruler span, .currents li {
  translate: 0 -50%;
  padding: 0.2em 0.5em;
  border-radius: 1em;
  background: rgb(8 34 54 / 0.65);
}

/* The ruler and the currents keep to the edges of the stage, which may be wider than the chart. */
.ruler span { left: calc(50% - 50cqw + 0.3em) }
.ruler .liked { color: var(--sunlight) }

.currents li {
  right: calc(50% - 50cqw + 0.3em);
  display: flex;
  align-items: center;
  gap: 0.25em;
}

.slots li { top: 0; height: 100% }

.conditions {
  display: grid;
  justify-items: center;
  gap: 0.15em;
  translate: -50% 0;
  padding: 0.3em 0.35em;
  border-radius: 0.6em;
  background: rgb(8 34 54 / 0.65);
}

.conditions :global(svg) { width: 1.25em; height: 1.25em }
.light-sun :global(svg) { color: var(--sunlight) }
.light-dappled :global(svg) { color: #b9e8a4 }
.light-shade :global(svg) { color: #b7c4ff }

/* A move's two slots are marked on their own labels, so that no other is covered. */
.marked { background: var(--move); color: #082236 }
.marked :global(svg) { color: inherit }

/* This goes just under the frame's row of icons. */
.shared {
  display: none;
  translate: -50% 1.6em;
  padding: 0.05em 0.4em;
  border-radius: 0.6em;
  background: rgb(8 34 54 / 0.65);
}

.forecast {
  display: grid;
  place-items: center;
  /* Slots are 1.2 m apart, so this always leaves a gap. */
  width: clamp(0.66 * var(--meter), 1.2rem, 1.15 * var(--meter));
  aspect-ratio: 1;
  translate: -50% -50%;
  border: 1.5px dashed rgb(255 255 255 / 0.75);
  border-radius: 50%;
  background: rgb(8 34 54 / 0.65);
  font-weight: 700;
  font-size: 1.1em;
  cursor: help;
}

.forecast.ideal {
  border: 1.5px solid white;
  background: var(--sunlight);
  box-shadow: 0 0 1em rgb(255 217 122 / 0.7);
  color: #3b2a00;
}

/* It's square, white and has a unit, where a forecast is round, dark or gold, and has none. */
.size-tag {
  top: var(--on-frame);
  translate: -50% -50%;
  padding: 0.15em 0.25em;
  border-radius: 2px;
  background: white;
  color: #082236;
}

/* A tap or a drag goes through a tapped forecast's sentence, to whatever is under it. */
.slots :global(.floating-panel) { line-height: 1.4; white-space: normal; pointer-events: none }

.knob {
  position: absolute;
  display: grid;
  place-items: center;
  width: 1.9em;
  aspect-ratio: 1;
  translate: -50% -50%;
  border: 2px solid white;
  border-radius: 50%;
  background: #17405d;
  cursor: grab;
  touch-action: none;
}

/* On a phone, the slots are too close together for each to spell out its depth, and
   a current's unit would cover them. A screen reader still gets both. */
@container (max-width: 37rem) or (max-height: 23rem) {
  .conditions .depth, .unit { position: absolute; width: 1px; height: 1px; clip-path: inset(50%) }
  .conditions { padding: 0.15em 0.2em }
  .shared { display: block }
  /* Here a tag needs two lines, and would hide the frame that it hung on. */
  .size-tag {
    top: var(--over-colony);
    display: grid;
    justify-items: center;
    translate: -50% -100%;
    padding: 0.15em 0.1em;
    line-height: 0.85;
  }
  .currents li { right: calc(50% - 50cqw + 0.1em); gap: 0; padding-inline: 0.1em 0.3em }
  .currents .still { padding-inline: 0.5em }
}
