.filters {
  position: sticky;
  top: 0;
  z-index: 2;
  border-bottom: 1px solid var(--border);
  background: var(--card);
}

.page-width { display: flex; align-items: center; justify-content: space-between; gap: 0.5rem }

.topics { display: flex; gap: 0.5rem; padding: 0.75rem 2px; overflow-x: auto }

.topics label {
  display: flex;
  flex: none;
  align-items: center;
  gap: 0.45rem;
  padding: 0.45rem 0.8rem;
  border: 1px solid var(--border);
  border-radius: 2rem;
  cursor: pointer;
  transition: background 0.15s;
}

.topics label:hover { background: var(--secondary) }
.topics label:has(:checked) { border-color: var(--primary-text); background: var(--selected); color: var(--primary-text) }
.topics input { margin: 0 }
