.cards { display: grid; grid-template-columns: repeat(auto-fill, minmax(min(21rem, 100%), 1fr)); gap: 1rem }

section {
  display: grid;
  grid-template-columns: minmax(0, 1fr);
  align-content: start;
  gap: 0.8rem;
  padding: 1.25rem;
  border: 1px solid var(--border);
  border-radius: 14px;
  background: var(--card);
}

.general { grid-column: 1 / -1 }

h2 { display: flex; align-items: center; gap: 0.5rem; font-size: 1.35rem }
h3 { color: var(--tone); font: 600 0.75rem var(--font-sans); letter-spacing: 0.06em; text-transform: uppercase }

.phrases { display: grid; grid-template-columns: minmax(0, 1fr); gap: 0.3rem }
.phrases :global(.chip) { background: var(--tone-soft); color: var(--foreground) }
