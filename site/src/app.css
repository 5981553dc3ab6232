.desk {
  min-height: 100dvh;
  padding: 0 max(1rem, 50% - 45rem) 1rem;
  color: var(--ink);
  background: #2a1c13 radial-gradient(ellipse at 50% 0, #4d3422, #2a1c13 75%);
}

header {
  display: flex;
  flex-wrap: wrap;
  align-items: center;
  justify-content: space-between;
  gap: 0.25rem 1rem;
  padding: 0.6rem 0.25rem;
}

h1 { margin: 0; color: var(--parchment); font-size: clamp(1.2rem, 4.6vw, 1.8rem); font-weight: 400 }
h1 del { color: #b39c7c; text-decoration: line-through 2px #e0654d }
h1 ins { color: var(--gilt); background: none; font-style: italic; text-decoration: none }
header .row { --gap: 0.25rem }
header button { color: var(--parchment) }
header button:hover { color: #fff; background: #ffffff22 }

main {
  display: grid;
  grid-template-columns: minmax(0, 1.36fr) minmax(0, 1.1fr) minmax(0, 1fr);
  gap: 1.5rem;
  padding: 1rem 1.4rem;
  border-radius: 10px;
  background: var(--parchment);
  box-shadow: inset 0 0 4rem #b98f4640, 0 0.5rem 2rem #0008;
}

section { display: flex; flex-direction: column }

/* The yard's column can be as narrow on a tablet as on a phone, so what's in it goes by its width.
   It's a "narrow yard" below 22.25rem. A container query can't read a variable, so that breakpoint
   is written out in scoreboard.css, playfield.css and review.css. Change the three together. */
#yard { gap: 0.6rem; container: yard / inline-size }

/* The owl's verdict makes the margin long, and the record mustn't stretch out of the window with it. */
.reviewed #record { align-self: start }

.voice {
  display: flex;
  flex-direction: column;
  min-height: 10rem;
  margin-bottom: 0.6rem;
  padding-bottom: 0.5rem;
  border-bottom: 3px double var(--ruling);
}

@media (width < 72rem) {
  main { grid-template: "yard record" auto "margin record" 1fr / minmax(0, 1.15fr) minmax(22rem, 1fr) }
  #yard { grid-area: yard }
  #record { grid-area: record; align-self: start }
  #margin { grid-area: margin }
  .voice { min-height: 0 }
}

@media (width < 48rem) {
  .desk { padding-inline: max(0.3rem, 50% - 17rem) }
  header { flex-wrap: nowrap; gap: 0; padding-block: 0.3rem }
  header .row { --gap: 0; flex: none }
  header button { padding-inline: 0.45rem; font-size: 0.9rem }
  h1 { font-size: clamp(0.95rem, 4.6vw, 1.5rem) }
  h1 del { display: none }
  main { grid-template: "yard" "record" "margin" / minmax(0, 1fr); gap: 0.8rem; padding: 0.7rem 0.6rem }
}
