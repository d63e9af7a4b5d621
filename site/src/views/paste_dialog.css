.paste { display: flex; width: min(42rem, 100vw - 1rem); max-width: none }

form { display: flex; flex: 1; flex-direction: column; gap: 1rem; min-width: 0 }
h2 { font-size: 1.4rem; overflow-wrap: anywhere }

.how { display: grid; grid-template-columns: repeat(auto-fit, minmax(min(16rem, 100%), 1fr)); gap: 0.75rem 1.25rem }
.how p { color: var(--muted-foreground) }
pre { margin: 0; font-size: 0.8rem; white-space: pre-wrap }

/* It scrolls, so that a long paste doesn't push the buttons and the refusal out of sight. */
textarea { field-sizing: fixed; width: 100%; height: min(14rem, 28dvh) }

/* Where the form is short of room, the box gives way, and then the help above it. */
label { display: flex; flex-direction: column; flex-shrink: 1000; min-height: 6rem }
label textarea { flex: auto; min-height: 0 }
.how { overflow-y: auto }
