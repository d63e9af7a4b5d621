.comparison {
  padding: 0.75rem 1.25rem;
  border: 1px solid var(--border);
  border-radius: 14px;
  background: var(--background);
}

/* The first column is pinned, so a long name mustn't take the whole width. */
.hotel {
  display: block;
  width: max-content;
  max-width: min(18rem, 42vw);
  font: 600 1.05rem var(--font-heading);
  white-space: normal;
  overflow-wrap: anywhere;
}

.share {
  display: block;
  width: 100%;
  min-width: 5rem;
  padding: 0.35rem 0.6rem;
  border-radius: 6px;
  background: var(--tone-soft);
  color: var(--tone);
  font-weight: 600;
  text-align: end;
}

.share:hover { outline: 1px solid var(--tone) }
.share[data-tone="unknown"] { background: none; box-shadow: inset 0 0 0 1px var(--border); font-weight: 400 }
