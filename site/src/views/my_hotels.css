.switch { display: flex; padding: 2px; border: 1px solid #ffffff38; border-radius: 2rem }
.switch button { width: auto; padding: 0.25rem 0.7rem; border-radius: 2rem; color: inherit; font-size: 0.9rem; white-space: nowrap }
.switch button:hover { background: #ffffff1f }
.switch button[aria-pressed="true"] { background: var(--lamp); color: var(--night) }
.switch button:focus-visible { outline-color: var(--lamp) }

.begin {
  display: grid;
  justify-items: center;
  gap: 1rem;
  padding: 2.5rem 1.25rem;
  border: 1px solid var(--border);
  border-radius: 14px;
  background: var(--card);
}

.begin h2 { font-size: 1.65rem }
.begin ol { margin: 0 }
.begin p { font-size: 0.9rem; text-align: center }

.buttons { display: flex; flex-wrap: wrap; gap: 0.25rem }
.buttons .ghost { padding-inline: 0.4rem }

@media (width < 28rem) {
  .switch button { padding-inline: 0.5rem; font-size: 0.85rem }
}
