.groups { display: grid; gap: 2.75rem; padding-block: 1.5rem 4rem }

header {
  display: flex;
  flex-wrap: wrap;
  align-items: end;
  justify-content: space-between;
  gap: 0.5rem 1rem;
  margin-bottom: 1rem;
}

h2 { font-size: 1.65rem }
select { width: auto }

.count {
  padding: 0.1em 0.6em;
  border-radius: 1em;
  background: var(--tone);
  color: var(--card);
  font: 600 0.95rem var(--font-sans);
  vertical-align: 0.25em;
}

ul { display: grid; grid-template-columns: minmax(0, 1fr); gap: 1rem; margin: 0; padding: 0; list-style: none }

/* This keeps a link's target, or the focus, clear of the row of topics that sticks to the top. */
section, section :global(button) { scroll-margin-top: 5rem }
section:focus { outline: none }

.tip { display: flex; gap: 0.5rem; margin-bottom: 1rem; padding: 0.6rem 0.9rem; border-radius: var(--radius); background: var(--mixed-soft) }
.tip :global(svg) { flex: none; margin-top: 0.2rem; color: var(--mixed) }

.nobody {
  padding: 1.5rem;
  border: 1px dashed var(--input);
  border-radius: 14px;
  color: var(--muted-foreground);
  text-align: center;
}
