.timeline {
  position: relative;
  height: 6.5rem;
  margin-bottom: 1.4rem;
  border-radius: 8px;
  background: linear-gradient(var(--border), var(--border)) 0 58% / 100% 1px no-repeat, var(--muted);
}

.before {
  position: absolute;
  inset-block: 0;
  border-right: 2px solid var(--muted-foreground);
  background: repeating-linear-gradient(135deg, var(--accent) 0 1px, transparent 1px 7px);
}

.before span, .tick { position: absolute; color: var(--muted-foreground); font-size: 0.78rem; white-space: nowrap }
.before span { top: 0.15rem; right: 0.4rem }
.before .after { right: auto; left: calc(100% + 0.5rem) }
.tick { top: 100%; padding-top: 0.2rem; translate: -50% }

/* A dot's area is its weight, and one that counts for nothing is hollow. */
.vote {
  position: absolute;
  top: 58%;
  width: 1.1rem;
  aspect-ratio: 1;
  border: 2px solid var(--tone);
  border-radius: 50%;
  background: var(--tone);
  translate: -50% -50%;
}

.vote[data-tone="praise"] { top: 36% }
.vote[data-tone="complaint"] { top: 80% }
.weight-2 { width: 0.78rem }
.weight-1, .weight-0 { width: 0.55rem }
.weight-0 { background: none }
