.help { width: min(36rem, 100vw - 1rem); max-width: none; background: var(--cream) }
.help p { margin-top: 0.7rem; color: var(--ink) }
