.panel {
  display: flex;
  flex-direction: column;
  gap: 0.75rem;
  padding: 0 1rem 1rem;
  overflow-y: auto;
}

h2 { margin: 0; font: 500 1.4rem / 1.2 var(--font-heading) }
p { margin: 0 }
.prompt { padding: 1rem 0; font: 1.15rem / 1.4 var(--font-heading) }

footer {
  display: flex;
  flex-wrap: wrap;
  align-items: center;
  gap: 0.5rem;
  min-height: 2rem;
  flex: none;
  margin-top: auto;
}

.tally { margin-right: auto; color: var(--muted-foreground) }
.choices button { flex: 1 }
