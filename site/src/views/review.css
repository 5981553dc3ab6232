.stepper { display: grid; grid-template-columns: 1fr auto 1fr; align-items: center; gap: 0.4rem }
b { width: 12.4ch; white-space: nowrap }
button { padding-inline: 0.3rem; white-space: nowrap }
input { grid-column: 1 / -1; width: 100%; max-width: none; margin: 0 }

.timeline { display: grid; gap: 0.2rem; width: min(100%, 22.5rem); margin-inline: auto }

/* A narrow yard (see #yard in app.css) has no room between the buttons for the turn's number. */
@container yard (width < 22.25rem) {
  .stepper { grid-template-columns: 1fr 1fr }
  b { grid-area: 2 / 1; justify-self: center }
  input { grid-area: 2 / 2 }
}
