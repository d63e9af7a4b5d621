.trial {
  display: grid;
  grid-template-columns: repeat(auto-fit, minmax(min(22rem, 100%), 1fr));
  gap: 1rem 1.5rem;
  padding: 1.25rem;
  border: 1px solid var(--border);
  border-radius: 14px;
  background: var(--card);
}

.writing, .readings { display: grid; grid-template-columns: minmax(0, 1fr); align-content: start; gap: 0.6rem }

h2 { font-size: 1.35rem }
textarea { width: 100%; font: 1.1rem/1.4 var(--font-heading) }
p { font-size: 0.9rem }

.votes { display: flex; flex-wrap: wrap; align-items: center; gap: 0.4rem }
