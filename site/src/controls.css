.sliders { display: grid; gap: 0.25rem }

.slider {
  display: grid;
  grid-template-columns: 2.75rem minmax(0, 1fr) 4.75rem;
  align-items: center;
  gap: 0.5rem;
  min-height: 1.875rem;
}

.slider input { width: 100%; margin: 0 }
.reading { text-align: right; color: var(--muted-foreground); font-variant-numeric: tabular-nums }
