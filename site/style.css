@import "stet/look";

@palette { color: #ff8a6b }

:root {
  --font-heading: "Iowan Old Style", "Palatino Linotype", Palatino, Georgia, serif;
  --radius: 10px;
}

/* The page is always under water, so it has no light mode. */
.dark {
  --background: #082236;
  --foreground: #eaf6f8;
  --muted-foreground: #a3c2d1;
  --card: #0f3049;
  --popover: #0f3049;
  --secondary: #17405d;
  --muted: #123750;
  --accent: #1b4968;
  --border: #22506e;
  --sunlight: #ffd97a;
  --move: #a6ff7a;
}

/* The sea's labels need 320 pixels, so the panel gives way in a narrow window. */
.game {
  display: grid;
  grid-template: auto minmax(0, 1fr) / minmax(0, 1fr) min(21.5rem, 41vw);
  height: 100dvh;
}

.top {
  grid-column: 1 / -1;
  display: flex;
  align-items: center;
  gap: 0.5rem;
  padding: 0.5rem 1rem;
}

.top h1 {
  margin: 0 auto 0 0;
  font-size: 1.4rem;
  font-style: italic;
  font-weight: 500;
}

/* The main button stays in view when the panel has to scroll. Its shadow masks its corners. */
button.large {
  position: sticky;
  top: 0;
  bottom: 0;
  flex: none;
  min-height: 2.75rem;
  box-shadow: 0 0 0 0.3rem var(--background);
  font-size: 1.1rem;
}

button.large:focus-visible { outline: 2px solid var(--background); outline-offset: -5px }

.wide-dialog { width: min(50rem, 100vw - 2rem); max-width: none }
.wide-dialog > header { display: flex; align-items: center; justify-content: space-between }
.wide-dialog h2 { margin: 0; font: 500 1.4rem var(--font-heading) }

@media (orientation: portrait) {
  .game { grid-template: auto auto minmax(0, 1fr) / minmax(0, 1fr) }
  .top { gap: 0; padding: 0.15rem 0.25rem 0.15rem 1rem }
  .top h1 { font-size: clamp(0.95rem, 4.6vw, 1.4rem) }
  .top button { padding-inline: 0.6rem }
}

@media (max-height: 30rem) {
  .top { padding-block: 0 }
}
