ul, .nothing { margin: 0; border: 1px solid var(--border); border-radius: 14px; background: var(--card) }
ul { padding: 0; list-style: none }

li { display: flex; flex-wrap: wrap; align-items: center; gap: 0.5rem 1.5rem; margin: 0; padding: 1rem 1.25rem }
li + li { border-top: 1px solid var(--border) }
li > div { flex: 1 1 20rem }

q { font: 1.1rem/1.4 var(--font-heading) }
.source { font-size: 0.82rem }

.nothing { display: grid; justify-items: center; gap: 0.6rem; padding: 3rem 1.25rem; text-align: center }
