.comparison {
  padding: 0.75rem 1.25rem;
  border: 1px solid var(--border);
  border-radius: 14px;
  background: var(--background);
}

.hotel { font: 600 1.05rem var(--font-heading) }

.share {
  display: block;
  width: 100%;
  min-width: 5rem;
  padding: 0.35rem 0.6rem;
  border-radius: 6px;
  background: var(--tone-soft);
  color: var(--tone);
  font-weight: 600;
  text-align: end;
}

.share:hover { outline: 1px solid var(--tone) }
.share[data-tone="unknown"] { background: none; box-shadow: inset 0 0 0 1px var(--border); font-weight: 400 }
