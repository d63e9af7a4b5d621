.score {
  display: flex;
  flex-wrap: wrap;
  align-items: center;
  gap: 0.35rem 0.75rem;
}

strong { display: inline-flex; align-items: center; gap: 0.4rem; min-width: 7rem }
.badge { justify-content: center; min-width: 5rem }

.summary { color: var(--muted-foreground); font-size: 0.9rem }

.meter {
  position: relative;
  display: flex;
  width: min(8rem, 24vw);
  height: 0.5rem;
  background: repeating-linear-gradient(135deg, var(--accent) 0 3px, var(--muted) 3px 6px);
}

.meter > span { background: var(--tone); transition: width 0.4s }

.notch {
  position: absolute;
  inset-block: -4px;
  width: 2px;
  background: var(--foreground);
  outline: 1px solid var(--card);
}
