.stepper { display: grid; grid-template-columns: 1fr auto 1fr; align-items: center; gap: 0.4rem }
.stepper b { width: 6.2rem; white-space: nowrap }
.stepper button { padding-inline: 0.3rem; white-space: nowrap }

.timeline { display: grid }
input { width: 100%; max-width: none; margin: 0 }
