.nameplate { display: flex; align-items: center; gap: 0.5rem; margin-top: auto; padding-top: 0.4rem }
.effort { flex: 1; margin: 0; color: var(--faded-ink); font-size: 0.85rem; line-height: 1.25 }
button { flex: none; padding-inline: 0.5rem; font-size: 0.85rem }
