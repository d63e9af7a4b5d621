.correction { width: min(36rem, 100vw - 1rem); max-width: none }

form { display: grid; grid-template-columns: minmax(0, 1fr); gap: 1rem }
h2 { font-size: 1.4rem }

.explanation { padding: 0.9rem 1rem; border-radius: var(--radius); background: var(--muted); overflow-wrap: anywhere }
blockquote { margin: 0; padding: 0; border: 0; color: var(--foreground); font: 1.2rem/1.4 var(--font-heading); white-space: pre-line }
ul { margin: 0.5rem 0 0; padding: 0; color: var(--muted-foreground); font-size: 0.88rem; list-style: none }
li { margin: 0 }

.choices { display: grid; gap: 0.35rem }
.choice { display: grid; grid-template-columns: 8rem repeat(4, 1fr); align-items: center; gap: 0.25rem }
.topic { display: flex; align-items: center; gap: 0.4rem }

/* Each radio button is invisible, and fills its label. */
.choice label {
  position: relative;
  display: block;
  padding: 0.35rem 0.25rem;
  border: 1px solid var(--border);
  border-radius: 6px;
  color: var(--muted-foreground);
  font-size: 0.9rem;
  text-align: center;
}

.choice input { position: absolute; inset: 0; width: 100%; height: 100%; margin: 0; opacity: 0; cursor: pointer }
.choice label:hover { background: var(--muted) }
.choice label:has(:checked) { border-color: var(--tone); background: var(--tone-soft); color: var(--tone); font-weight: 600 }
.choice label:has(:focus-visible) { outline: 2px solid var(--ring); outline-offset: 1px }

.preview { min-height: 3em }
.preview p + p { color: var(--muted-foreground); font-size: 0.9rem }

@media (width < 32rem) {
  .choice { grid-template-columns: repeat(4, 1fr) }
  .topic { grid-column: 1 / -1 }
}
