.masthead { background: var(--night); color: #eef1f8 }

.masthead .page-width {
  display: flex;
  flex-wrap: wrap;
  align-items: center;
  justify-content: space-between;
  gap: 0.25rem 1rem;
  padding-block: 0.7rem;
}

.masthead a { color: inherit; text-decoration: none }
.masthead a:focus-visible { outline-color: var(--lamp) }

.name { display: flex; align-items: center; gap: 0.4rem; font: 600 1.3rem var(--font-heading) }
.name :global(svg) { color: var(--lamp) }

nav { display: flex; gap: 0.15rem; margin-inline-start: auto }
nav a { padding: 0.35rem 0.7rem; border-radius: 2rem; white-space: nowrap }
nav a:hover, nav a[aria-current] { background: #ffffff1f }
.masthead nav a[aria-current] { color: var(--lamp) }

@media (width < 46rem) {
  nav { flex-basis: 100% }
}

@media (width < 28rem) {
  .masthead .page-width { column-gap: 0.5rem }
  nav a { padding-inline: 0.5rem; font-size: 0.9rem }
}
