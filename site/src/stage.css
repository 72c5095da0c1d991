.sea { position: relative; display: grid }

.stage {
  position: relative;
  container-type: size;
  overflow: hidden;
  background: #116b9e;
}

canvas {
  position: absolute;
  inset: 0;
  width: 100%;
  height: 100%;
}

/* This covers the 20 m by 13.8 m that camera.stet centers on the canvas. */
.chart {
  --meter: min(100cqw / 20, 100cqh / 13.8);
  position: absolute;
  inset: 0;
  width: calc(20 * var(--meter));
  height: calc(13.8 * var(--meter));
  margin: auto;
  font-size: max(0.6rem, 0.26 * var(--meter));
  user-select: none;
  touch-action: pan-y;
  cursor: ew-resize;
}

/* The picture fills the stage, so a drag can start anywhere on that. */
.chart::before {
  content: "";
  position: absolute;
  inset: calc(50% - 50cqh) calc(50% - 50cqw);
}

.news {
  position: absolute;
  inset: auto 1rem 0.25rem;
  width: fit-content;
  margin: 0 auto;
  padding: 0.4rem 1rem;
  border-radius: 1.1rem;
  background: rgb(8 34 54 / 0.8);
  text-align: center;
  pointer-events: none;
}

/* A piece comes in gold, which sets it apart from the last even if their words are the same. */
.news span { animation: arrive 1s ease-in }
@keyframes arrive { from { color: var(--sunlight) } }

.season {
  position: absolute;
  inset: auto 0 0;
  margin: 0;
  padding: 4vh 1rem 2.5vh;
  background: linear-gradient(transparent, rgb(8 34 54 / 0.6));
  font: italic clamp(1.2rem, 3vw, 2.6rem) / 1 var(--font-heading);
  text-align: center;
}

/* On a small picture, the words go underneath, where they cover no slot. */
@media (orientation: portrait), (max-height: 44rem) {
  .sea { grid-template-rows: minmax(0, 1fr) auto }

  .news, .season {
    position: static;
    display: grid;
    place-items: center;
    width: auto;
    min-height: 2.6rem;
    margin: 0;
    padding: 0.2rem 1rem;
    border-radius: 0;
    background: var(--card);
  }

  .news { font-size: 0.85rem; line-height: 1.25 }
}

@media (orientation: portrait) {
  .stage { height: min(69vw, 50dvh) }
}
