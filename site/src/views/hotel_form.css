.hotel-form { width: min(32rem, 100vw - 1rem); max-width: none }

form { display: grid; grid-template-columns: minmax(0, 1fr); gap: 1rem }
h2 { font-size: 1.4rem; overflow-wrap: anywhere }

.pair { display: grid; grid-template-columns: minmax(0, 2fr) minmax(0, 3fr); gap: 1rem }
.affected { display: grid; grid-template-columns: repeat(auto-fill, minmax(7.5rem, 1fr)); gap: 0.5rem }

@media (width < 28rem) {
  .pair { grid-template-columns: minmax(0, 1fr) }
}
