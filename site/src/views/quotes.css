.sides { display: grid; grid-template-columns: repeat(auto-fit, minmax(15rem, 1fr)); gap: 1rem 1.5rem }

.quotes { display: grid; align-content: start; gap: 0.6rem }

h4 { color: var(--tone); font: 600 0.75rem var(--font-sans); letter-spacing: 0.06em; text-transform: uppercase }
h4 small { margin-inline-start: 0.3rem; color: var(--muted-foreground); font: 400 0.8rem var(--font-sans); letter-spacing: 0; text-transform: none }

figure { margin: 0; padding-inline-start: 0.75rem; border-inline-start: 3px solid var(--tone) }
figure.outdated { border-inline-start-style: dotted }
figure.outdated blockquote { color: var(--muted-foreground) }

blockquote { margin: 0; padding: 0; border: 0; color: var(--foreground); font-style: normal }
.words { margin-inline-end: 0.4rem; font: 1.1rem/1.4 var(--font-heading) }
.sentence .badge { margin-inline-end: 0.4rem }

.sentence button {
  display: inline-flex;
  align-items: center;
  gap: 0.2rem;
  width: auto;
  min-height: 1.5rem;
  padding: 0 0.25rem;
  border-radius: 4px;
  color: var(--muted-foreground);
  font-size: 0.75rem;
}

.sentence button :global(svg) { width: 0.75rem; height: 0.75rem }
.sentence:hover button { color: var(--primary-text) }

figcaption { margin-top: 0.1rem; color: var(--muted-foreground); font-size: 0.82rem }

mark { padding: 0 0.15em; border-radius: 3px; background: var(--tone-soft); color: var(--tone) }
mark[data-tone="subject"] { padding: 0; background: none; color: inherit }
mark[data-tone="set_aside"] { text-decoration: underline dotted }
