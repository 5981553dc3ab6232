.prompt { display: grid; align-content: start; gap: 0.5rem; min-height: 5.6rem; text-align: center }
p { min-height: 2.6em; margin: 0; line-height: 1.3; text-wrap: balance }
.row { --gap: 0.5rem; min-height: 2rem; justify-content: center; scroll-margin-block: 1px }
.way-back { justify-self: center; color: var(--rubric); text-decoration: underline }
.prompt:focus { outline: none }
.emblem { width: 1.4rem; height: 1.4rem }

.game-result {
  display: block;
  padding: 0.4rem 2rem;
  color: var(--parchment-light);
  background: var(--rubric);
  clip-path: polygon(0 0, 100% 0, calc(100% - 1rem) 50%, 100% 100%, 0 100%, 1rem 50%);
  font-size: 1.4rem;
  animation: unfurl 0.6s ease-out;
}

@keyframes unfurl { from { scale: 0 1 } }
