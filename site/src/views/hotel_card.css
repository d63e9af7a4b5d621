.hotel {
  display: grid;
  grid-template-columns: 18rem minmax(0, 1fr);
  border: 1px solid var(--border);
  border-radius: 14px;
  background: var(--card);
  animation: arrive 0.5s;
}

@keyframes arrive { from { opacity: 0; translate: 0 0.5rem } }

.about, .topics { display: grid; align-content: start; padding: 1.25rem }
.about { gap: 0.75rem; border-inline-end: 1px solid var(--border) }
.about > button { justify-self: start }
.topics { gap: 1rem }
.topic { display: grid; gap: 0.9rem }
.topic + .topic { padding-top: 1rem; border-top: 1px solid var(--border) }

.nameplate { display: flex; align-items: center; gap: 0.9rem }

.portrait {
  flex: none;
  width: 4.6rem;
  height: 5.4rem;
  padding-top: 0.3rem;
  overflow: hidden;
  border-radius: 2.3rem 2.3rem 6px 6px;
  background: linear-gradient(var(--night), #2f4370);
}

.portrait :global(svg) { height: 100% }

h3 { font-size: 1.35rem; line-height: 1.15 }
b { color: var(--foreground) }

.brochure, .renovation { color: var(--muted-foreground); font-size: 0.9rem }
.brochure i { font-family: var(--font-heading); font-size: 1rem }
time { white-space: nowrap }
.renovation { display: flex; gap: 0.4rem }
.renovation :global(svg) { flex: none; margin-top: 0.15rem }

@media (width < 56rem) {
  .hotel { grid-template-columns: minmax(0, 1fr) }
  .about { border-inline-end: 0; border-bottom: 1px solid var(--border) }
  .about, .topics { padding: 1rem }
}
