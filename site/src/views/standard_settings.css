.settings { display: grid; gap: 1rem }
.settings > button { justify-self: start }
