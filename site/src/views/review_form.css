.review-form { width: min(28rem, 100vw - 1rem); max-width: none }

form { display: grid; grid-template-columns: minmax(0, 1fr); gap: 1rem }
h2 { font-size: 1.4rem }

.pair { display: grid; grid-template-columns: minmax(0, 2fr) minmax(0, 3fr); gap: 1rem }
select { width: 100%; min-width: 0; text-overflow: ellipsis }
