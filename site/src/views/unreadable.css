.band { padding-block: 0.7rem; border-bottom: 1px solid var(--mixed); background: var(--mixed-soft) }

p { display: flex; gap: 0.5rem }
p :global(svg) { flex: none; margin-top: 0.2rem; color: var(--mixed) }
