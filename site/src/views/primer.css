.primer { display: grid; gap: 0.8rem; margin-top: 0.5rem; counter-reset: rule }
.primer p { position: relative; margin: 0; padding-left: 2.5rem; line-height: 1.35 }

/* Each rule is numbered like an illuminated capital. */
.primer p::before {
  counter-increment: rule;
  content: counter(rule, upper-roman);
  position: absolute;
  top: 0.2rem;
  left: 0;
  display: grid;
  place-items: center;
  width: 1.9rem;
  height: 1.9rem;
  outline: 1px solid var(--gilt);
  outline-offset: -3px;
  color: #ffe9ab;
  background: var(--rubric);
  font-size: 0.9rem;
  font-weight: 700;
}

.rules { width: 42rem }
.rules h2 { outline: none }
ul { margin: 0; padding-left: 1.2rem; line-height: 1.35 }
summary { color: var(--rubric); font-weight: 700 }
details :global(dl) { display: block; columns: 2 14rem; column-gap: 2rem }
footer { display: flex; justify-content: end }
