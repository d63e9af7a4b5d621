svg { display: block; width: 100%; height: auto; overflow: visible }

.walls { transition: filter 0.6s, opacity 0.6s }
.slate { fill: #4a5878 }
.window { fill: #1a2440; transition: fill 0.5s }

.facade-kept .window { fill: var(--lamp); filter: drop-shadow(0 0 3px #ffb84d) }
.facade-kept .door { fill: #5c3524; filter: none }

.facade-rejected .walls { filter: brightness(0.42) saturate(0.45) }

/* An unknown hotel stands in the fog. */
.facade-unknown .walls { filter: grayscale(1) brightness(1.25) blur(0.7px); opacity: 0.5 }
.facade-unknown .window { fill: #c9d4ea55 }
