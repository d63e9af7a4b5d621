@import "stet/look";

@palette { color: #27497a; gray: warm }

:root {
  --font-heading: "Iowan Old Style", "Palatino Linotype", Palatino, Georgia, "Liberation Serif", serif;
  --font-size: 15px;
  --radius: 10px;

  --paper: light-dark(#f7f3ec, #12100e);
  --night: #131f3a;
  --lamp: #ffd27a;
  --praise: light-dark(#1b7451, #6fd3a4);
  --praise-soft: light-dark(#d9f2e3, #17402f);
  --complaint: light-dark(#b23a2c, #f59a8b);
  --complaint-soft: light-dark(#fce0da, #51241e);
  --mixed: light-dark(#99640a, #e9bb5e);
  --mixed-soft: light-dark(#fbeecd, #443512);
}

html, body { background: var(--paper) }

/* A name or a review that the traveler enters may have a word of any length. */
:is(h2, h3, h4, p, q, figcaption, .toast) { overflow-wrap: anywhere }

h1, h2, h3 { font-family: var(--font-heading); letter-spacing: -0.01em }
h1, h2, h3, h4, p { margin: 0 }

/* A column of the page's width, inside a band that may be wider. */
.page-width {
  width: min(100% - 2rem, 72rem);
  margin-inline: auto;
}

/* Whatever shows a stance or a standing takes its colors from these. */
[data-tone] { --tone: var(--muted-foreground); --tone-soft: var(--secondary) }
[data-tone="praise"], [data-tone="praised"], [data-tone="kept"] { --tone: var(--praise); --tone-soft: var(--praise-soft) }
[data-tone="mixed"], [data-tone="disputed"] { --tone: var(--mixed); --tone-soft: var(--mixed-soft) }
[data-tone="complaint"], [data-tone="criticized"], [data-tone="rejected"] { --tone: var(--complaint); --tone-soft: var(--complaint-soft) }

.badge[data-tone] { color: var(--tone); background: var(--tone-soft) }

@media (prefers-reduced-motion: reduce) {
  *, ::before, ::after { animation: none !important; transition: none !important }
}

/* The screens other than the finder. */
.screen { display: grid; grid-template-columns: minmax(0, 1fr); gap: 1.25rem; padding-block: 2rem 4rem }
.screen > header { display: flex; flex-wrap: wrap; align-items: end; justify-content: space-between; gap: 0.75rem }
.screen h1 { font-size: 2rem }

/* On a small screen, there's no room for toasts beside a dialog. */
@media (width < 56rem) {
  /* These two can need the whole height, and a toast's Undo would lie on top of their Save. */
  :is(.hotel-form, .correction) .toasts { --toasts-inset: 0.5rem 1rem auto auto }

  /* Here toasts get a band at the bottom, and scroll if they need more. Its height has to overrule
     their style attribute. */
  :is(.paste, .review-form, .hotel-sheet) .toasts { max-height: 21dvh !important; overflow-y: auto }
  :is(.paste, .review-form, .hotel-sheet) .toast { align-items: baseline }

  /* A form keeps out of that band. It's at the top, so that it stays put as toasts come and go. */
  dialog:is(.paste, .review-form) { margin-top: 0.5rem }
  dialog:is(.paste, .review-form):has(.toast) { max-height: calc(79dvh - 1.5rem) }
}
