.hotel-sheet { width: min(50rem, 100vw); max-width: 100vw }

.contents, .evidence { display: grid; grid-template-columns: minmax(0, 1fr); gap: 1rem }
.top { display: flex; align-items: start; justify-content: space-between }

.contents :global([role="tablist"]) { flex-wrap: wrap; row-gap: 0 }

h2 { font-size: 1.7rem }

.dot { display: inline-block; width: 0.5rem; height: 0.5rem; border-radius: 50%; background: var(--tone) }
.dot[data-tone="unknown"] { border: 1px solid var(--tone); background: none }

/* The room below lets the last review's buttons scroll clear of a toast. */
.reviews { margin: 0; padding: 0 0 21dvh; list-style: none }
.reviews li { padding-block: 0.75rem; border-bottom: 1px solid var(--border) }
.reviews h4 { color: var(--muted-foreground); font-size: 0.82rem; font-weight: 400 }

.pasted { display: flex; align-items: center }
.pasted h4 { flex: 1 }
.pasted button { flex: none; color: var(--muted-foreground) }

/* A hotel may have 1,000 reviews, so those that are out of sight aren't laid out. */
.reviews li:nth-child(n + 30), .evidence :global(figure:nth-child(n + 30)) {
  content-visibility: auto;
  contain-intrinsic-block-size: auto 6rem;
}
